import ./catalog { Catalog, Page }
import ./report { Report }
import ./samples { Row, stock_from_table, stock_of, survey_all }

fn titles(table: Str) -> List<Text>? {
  stock = stock_from_table(table)
  proposal = try for_page(stock, "Mine", survey_all(stock))
  proposal.parts.map(part => part.title)
}

test "only a page that's mostly holes gets a proposal" {
  expect titles("color,size Red,S Blue,M") is none
}

test "a part is titled by its items' name, or else by what sets it apart" {
  expect titles("name,size,cloth,fit Tee,S,Wool,Slim Tee,M,Wool,Slim Pan,20,Iron,")
    == some(["Tee", "Pan"])
  expect titles("name,size,cloth,fit Tee,S,Wool,Slim Tee,M,Wool,Slim Tee,L,Silk,Wide")
    == some(["Mine - Wool", "Mine - Silk"])
}

test "the pages that a split makes are the ones that it promised" (rows: List<Row>) {
  stock = stock_of(rows)
  offer = for_page(stock, "Mine", survey_all(stock)) else return
  var catalog = Catalog.new(rows.size)
  page = catalog.add_page(Page(stock, "Mine"))
  catalog.move(catalog.items_on(none), page)
  catalog.split_page(page, offer.parts)

  expect catalog.items_on(none) == []
  expect Set.of(catalog.pages.map(each => each.title)).size == offer.parts.size
  for at, part in offer.parts {
    report = Report(stock, catalog, at)
    expect report.items == part.items.sorted() and report.coverage == offer.coverages[at]
  }
}
