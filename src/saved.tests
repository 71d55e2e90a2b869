import ./renaming { names_after, with_names }
import ./samples { Place, Row, Shop, Value, attributes, stock_of, stock_from_csv }

const first_delivery =
  "sku,name,price,color,size\nA,Tee,9,Red,S\nB,Tee,9,Red,M\nC,Tee,8,Red,M\nD,Pan,,,\n"

fn saved_tees() -> Text {
  stock = stock_from_csv(first_delivery)
  var catalog = Catalog.new(4)
  catalog.move([0, 1, 2], catalog.add_page(Page.arranged(stock, "Tee", ["size", "color"], [])))
  encode(stock, catalog)
}

test "the file lists what's for sale, what's flagged and what's left" {
  expected = """
    \{"pages":[\{"title":"Tee","choices":[\{"attribute":"size","options":["S","M"]}],
    "for_sale":[\{"sku":"A","name":"Tee","price":"9","picks":["S"]}],
    "flagged":[\{"sku":"B","name":"Tee","price":"9","picks":["M"]},
    \{"sku":"C","name":"Tee","price":"8","picks":["M"]}],
    "attribute_order":["size","color"],"switched_off":[]}],"not_on_a_page":["D"]}
    """
  expect saved_tees().words().list().join("") == expected.replace("\n", "")
}

test "pages keep their items when the supplier sends a changed list" {
  stock = stock_from_csv("sku,fit,color,size\nE,Slim,Red,L\nC,Wide,Red,M\nB,Slim,Red,M\n")
  opened = decode(stock, saved_tees())
  expect opened.lost_skus == ["A"] and opened.catalog.homes == [none, some(0), some(0)]
  expect opened.catalog.pages[0].order == ["size", "color", "fit"]
}

test "a file that has an item twice, or isn't a catalog, is refused" {
  stock = stock_from_csv(first_delivery)
  expect decode(stock, saved_tees().replace(`"C"`, `"A"`)) fails RepeatedSku { sku: "A" }
  expect decode(stock, saved_tees().replace(`"D"`, `"B"`)) fails RepeatedSku { sku: "B" }
  expect decode(stock, saved_tees().replace("title", "label")) fails json.Error { .. }
  expect decode(stock, first_delivery) fails json.Error { .. }
}

test "any catalog reads back the same" (
  placed: List<(Row, Place?)>,
  title: Text,
  swapped: (Place, Place),
  off: Place,
) {
  stock = stock_of(placed.map(entry => entry.0))
  var catalog = Catalog.new(placed.size), page = Page(stock, title)
  _ = catalog.add_page(page)
  page.swap(attributes[swapped.0], attributes[swapped.1])
  _ = catalog.add_page(page)
  page.toggle(attributes[off])
  _ = catalog.add_page(page)
  for item, (_, place) in placed { catalog.move([item], place) }

  expect decode(stock, encode(stock, catalog)) == Opened { catalog, lost_skus: [] }
}

test "pages with their own titles, orders and switches read back the same" (shop: Shop) {
  expect reads_back(shop.stock(), shop.catalog())
}

test "options are saved by their names, and so are the names" {
  supplied = stock_from_csv(first_delivery)
  var catalog = decode(supplied, saved_tees()).catalog
  catalog.names = names_after(supplied, "size", "S", "XL")
  text = encode(with_names(supplied, catalog.names), catalog).words().list().join("")
  expect text.contains(`"options":["M","XL"]`) and text.contains(`"price":"9","picks":["XL"]`)
  expect text.ends_with(`"option_names":{"size":{"s":"XL"}}}`)
}

test "any names read back the same, even from a delivery that doesn't have their options" (
  shop: Shop,
  renames: List<(Place, Value, Text)>,
) {
  var stock = shop.stock(), catalog = shop.catalog()
  for (at, value, name) in renames {
    stock = with_names(stock, names_after(stock, attributes[at], value.name, name))
  }

  catalog.names = stock.names
  expect reads_back(shop.stock(), catalog)

  other = stock_from_csv("sku\nX\n")
  between = decode(other, encode(stock, catalog)).catalog
  expect decode(shop.stock(), encode(with_names(other, between.names), between)).catalog.names
    == stock.names
}
