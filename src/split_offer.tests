import ./samples { Row, Shop, one_page, stock_from_table, stock_of }

fn offer_for(stock: Stock, catalog: Catalog, page: Size) -> SplitOffer? {
  for_page(stock, catalog, page, Report(stock, catalog, page))
}

fn titles(table: Str) -> List<Text>? {
  stock = stock_from_table(table)
  offer = try offer_for(stock, one_page(stock, "Mine"), 0)
  offer.parts.map(part => part.title)
}

test "only a page that's mostly holes gets an offer" {
  expect titles("color,size Red,S Blue,M") is none
}

test "a part is titled by its items' name, or else by what sets it apart" {
  expect titles("name,size,cloth,fit Tee,S,Wool,Slim Tee,M,Wool,Slim Pan,20,Iron,")
    == some(["Tee", "Pan"])
  expect titles("name,size,cloth,fit Tee,S,Wool,Slim Tee,M,Wool,Slim Tee,L,Silk,Wide")
    == some(["Mine - Wool", "Mine - Silk"])
}

test "a blank and the word for it don't give two parts one title" {
  expect titles("lid,size,metal ,20,Iron other,24,Steel other,24,Tin other,28,Steel other,28,Tin")
    == some(["Mine - 20", "Mine - 24/28"])
}

test "a split's pages have different titles, even if the options look like parts of a title" {
  // Two products, which have no option in common. The first comes with one lid or two.
  lids = ["", "other", "S", "M", "S/M", "1"]
  (first, second, third) = (each(lids), each(lids), each(lids))
  if Set.of([first, second]).has(third) { return }

  ours = [first, second].flat_map(lid => List.filled_by(16, at => "{lid},A{at / 4},A{at % 4}"))
  theirs = List.filled_by(16, at => "{third},B{at / 4},B{at % 4}")
  found = titles("lid,size,metal {(ours + theirs).join(" ")}") else panic("it's mostly holes")
  expect Set.of(found).size == found.size
}

test "the pages that a split makes are the ones that it promised" (rows: List<Row>) {
  stock = stock_of(rows)
  var catalog = one_page(stock, "Mine")
  offer = offer_for(stock, catalog, 0) else return
  catalog.split_page(0, offer.parts)

  expect catalog.items_on(none) == []
  expect Set.of(catalog.pages.map(each => each.title)).size == offer.parts.size
  for at, part in offer.parts {
    report = Report(stock, catalog, at)
    expect report.items == part.items.sorted() and report.coverage == offer.coverages[at]
  }
}

fn check_splits(shop: Shop) {
  (stock, before) = (shop.stock(), shop.catalog())
  reports = List.filled_by(3, page => Report(stock, before, page))
  for page in 0..3 {
    offer = offer_for(stock, before, page) else continue
    var after = copy before
    after.split_page(page, offer.parts)

    now = List.filled_by(after.pages.size, at => Report(stock, after, at))
    made = now[page..page + offer.parts.size]
    expect now[..page] == reports[..page] and now[page + made.size..] == reports[page + 1..]
    expect made.map(report => report.items) == offer.parts.map(part => part.items.sorted())
    expect made.map(report => report.coverage) == offer.coverages
    expect made.all(report => not report.items.is_empty())

    // It never makes two items harder or easier to tell apart.
    expect made.flat_map(report => report.flagged).sorted() == reports[page].flagged.sorted()
  }
}

test "a split of any page, with any choice switched off, changes that page alone" (
  shop: Shop,
  seed: u64,
) {
  check_splits(shop)
  check_splits(Shop.crowded(seed))
}

test "a choice that's switched off counts neither before a split nor after it" {
  stock = stock_from_table("barcode,color,size 1,Red,S 2,Red,S 3,Blue,M 4,Green,L")
  var catalog = one_page(stock, "Mine"), page = catalog.pages[0]
  page.toggle("barcode")
  catalog.set_page(0, page)
  expect Report(stock, catalog, 0).coverage.missing.to_int() == 6

  offer = offer_for(stock, catalog, 0) else panic("it's mostly holes")
  catalog.split_page(0, offer.parts)
  reports = List.filled_by(catalog.pages.size, at => Report(stock, catalog, at))
  expect offer.missing.to_int() == 2 and reports.flat_map(report => report.flagged) == [0, 1]
  expect reports.map(report => report.coverage.missing.decimal()).sorted() == ["0", "2"]
}
