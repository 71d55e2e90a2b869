import ./renaming { names_after, with_names }
import ./samples { stock_from_csv }

fn stock_from(rows: Str) -> Stock { stock_from_csv("sku,name,style,size\n{rows}") }

// Returns the SKUs of each product, and of the items that have none.
fn products(settings: Settings, stock: Stock) -> List<Text> {
  stock.items.group_by(item => settings.product_of(stock, item)).map((product, items) => {
    "{if product is none { "blank: " } else { "" }}{items.map(item => item.sku).join(" ")}"
  })
}

const jackets = """
  J1,Jacket - S,ST-1,S
  J2,Rain Jacket - M,st-1,M
  J3,Jacket - S,ST-2,S
  J4,,ST-3,S
  J5,Jacket - L,,L
  """

test "items are one product by their short name, or by an option" {
  stock = stock_from(jackets)
  expect products(Settings {}, stock) == ["J1 J3 J5", "J2", "blank: J4"]
  expect products(Settings { by: "style" }, stock) == ["J1 J2", "J3", "J4", "blank: J5"]
}

test "short names are compared as options are, and are blank when those would be" {
  stock = stock_from("1,Rain Hat S,,S\n2,RAIN\u{ad}HAT,,M\n3,(None),,S\n4,\u{200b},,S\n5,-,,S")
  expect products(Settings {}, stock) == ["1 2", "blank: 3 4", "5"]
}

test "an option stays in the name if its attribute is switched off" {
  settings = Settings { switched_off: Set.of<Text>(["size"]) }
  stock = stock_from(jackets)
  expect products(settings, stock) == ["J1 J3", "J2", "blank: J4", "J5"]

  page = settings.new_page(stock, stock.items[0])
  expect page.title == "Jacket - S" and page.order == ["style", "size"]
  expect page.switched_on() == ["style"]
}

test "a page is titled by its first item's short name, or else by the option" {
  stock = stock_from("{jackets}\nJ6,\u{200b},ST-4,S")
  titles = [0, 1, 3, 5].map(at => Settings { by: "style" }.new_page(stock, stock.items[at]).title)
  expect titles == ["Jacket", "Rain Jacket", "ST-3", "ST-4"]
}

test "a rename changes no short name, but an option that's grouped by goes by its name" {
  supplied = stock_from("1,Polo - LRG,ST-1,LRG\n2,Polo - Large,ST-2,LRG\n3,,ST-3,SML")
  large = with_names(supplied, names_after(supplied, "size", "LRG", "Large"))
  expect large.items[..2].map(item => Settings {}.new_page(large, item).title)
    == ["Polo", "Polo - Large"]

  stock = with_names(large, names_after(large, "style", "ST-3", "st-1"))
  expect products(Settings { by: "style" }, stock) == ["1 3", "2"]
  expect Settings { by: "style" }.new_page(stock, stock.items[2]).title == "st-1"
}

test "an option keeps its space, even if the supplier first wrote it without" {
  rows = ["1,Tee Navy Blue,Navy Blue,Blue", "2,Tee Navy Blue,NavyBlue,Red"]
  ordered = if each(false, true) { rows.reversed() } else { rows[..].list() }
  stock = stock_from_csv("sku,name,color,trim\n{ordered.join("\n")}")
  expect stock.items.all(item => Settings {}.new_page(stock, item).title == "Tee")
}
