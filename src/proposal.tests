import ./catalog { Catalog, Page }
import ./samples { stock_from_table }

fn titles(table: Str) -> List<Text>? {
  stock = stock_from_table(table)
  var catalog = Catalog.new(stock.items.size)
  page = catalog.add_page(Page { title: "Mine", order: stock.attributes })
  catalog.move(catalog.items_on(none), page)
  proposal = try for_page(stock, "Mine", Report(stock, catalog, page))
  proposal.parts.map(part => part.title)
}

test "only a page that's mostly holes gets a proposal" {
  expect titles("color,size Red,S Blue,M") is none
}

test "a part is titled by its items' name, or else by what sets it apart" {
  expect titles("name,size,cloth,fit Tee,S,Wool,Slim Tee,M,Wool,Slim Pan,20,Iron,")
    == some(["Tee", "Pan"])
  expect titles("name,size,cloth,fit Tee,S,Wool,Slim Tee,M,Wool,Slim Tee,L,Silk,Wide")
    == some(["Mine - Wool", "Mine - Silk"])
}
