// Why the file has each item once, and reads back.
part of saved

spec fn sku_of(stock: Stock, item: ItemId) -> Text { copy (stock.items.get(item)?.sku else "") }

spec fn skus_of(stock: Stock, items: [ItemId]) -> [Text] { items.map(item => sku_of(stock, item)) }

spec fn single_cells(page: Survey) -> [Cell] { page.cells.filter(cell => cell.items.size <= 1) }

spec fn flagged_cells(page: Survey) -> [Cell] { page.cells.filter(cell => cell.items.size > 1) }

spec fn picks_describe_items(cells: [Cell], stock: Stock, choices: [Choice]) -> Bool {
  cells.all(cell => cell.items.all(item => cell.picks == description(stock, item, choices)))
}

spec fn are_entries_for(
  entries: [SavedItem],
  stock: Stock,
  items: [ItemId],
  choices: [Choice],
) -> Bool {
  entries.size == items.size
    and every at, entry in entries { entry.is_for(stock, items[at], choices) }
}

spec fn SavedPage.has_entries_for(self, stock: Stock, page: Survey) -> Bool {
  are_entries_for(@for_sale, stock, items_in(single_cells(page)), page.choices)
    and are_entries_for(@flagged, stock, items_in(flagged_cells(page)), page.choices)
}

proof fn lists_each_item_once(
  saved: SavedPage,
  stock: Stock,
  catalog: Catalog,
  at: Size,
  report: Report,
) {
  require catalog.homes.size == stock.items.size and report.is_right_for(stock, catalog, at)
  require saved.has_entries_for(stock, report.survey)
  claim are_skus_on(saved.skus(), stock, catalog, at)

  cells = single_cells(report.survey) + flagged_cells(report.survey)
  prove saved.skus() == skus_of(stock, items_in(cells))
  survey.same_cells_have_same_items(cells, report.survey.cells)
  survey.cells_share_out_items(report.survey, stock, report.items)
  items_give_skus(saved.skus(), stock, catalog, at, report.items)
}

proof fn sells_what_is_not_flagged(
  saved: SavedPage,
  stock: Stock,
  catalog: Catalog,
  at: Size,
  report: Report,
) {
  require report.is_right_for(stock, catalog, at) and saved.has_entries_for(stock, report.survey)
  require saved.choices == report.survey.choices
    and saved.for_sale.all_distinct(entry => entry.picks)
  claim saved.lists(stock, report)

  prove every cell in report.survey.cells {
    every item in cell.items {
      report.items.has(item) and report.flagged.has(item) == (cell.items.size > 1)
    }
  } by {
    survey.twins_share_a_cell(report.survey, stock, report.items, cell, item)
  }

  prove every item in items_in(single_cells(report.survey)) {
    report.items.has(item) and not report.flagged.has(item)
  }

  prove every item in items_in(flagged_cells(report.survey)) { report.flagged.has(item) }
  prove every i, entry in saved.for_sale {
    entry.is_for(stock, items_in(single_cells(report.survey))[i], saved.choices)
  }

  prove every i, entry in saved.flagged {
    entry.is_for(stock, items_in(flagged_cells(report.survey))[i], saved.choices)
  }
}

proof fn items_give_skus(
  skus: [Text],
  stock: Stock,
  catalog: Catalog,
  home: Size?,
  items: [ItemId],
) {
  require catalog.homes.size == stock.items.size and catalog.has_exactly(home, items)
  require is_permutation(skus, skus_of(stock, items))
  claim are_skus_on(skus, stock, catalog, home)

  prove every id, item in stock.items {
    skus.count_of(item.sku) == if items.has(id) { 1 } else { 0 }
  } by {
    count_in_items(stock, items, id)
  }
}

proof fn count_in_items(stock: Stock, items: [ItemId], id: ItemId) {
  require id < stock.items.size
    and items.all(item => item < stock.items.size)
    and items.all_distinct(item => item)
  claim skus_of(stock, items).count_of(stock.items[id].sku) == if items.has(id) { 1 } else { 0 }

  if items.size > 0 { count_in_items(stock, items[..items.size - 1], id) }
}

proof fn has_each_item_once(document: Document, stock: Stock, catalog: Catalog) {
  require catalog.homes.size == stock.items.size and document.pages.size == catalog.pages.size
  require every at, page in document.pages { page.records(stock, catalog, at) }
  require are_skus_on(document.not_on_a_page, stock, catalog, none)
  require document.names() == catalog.names
  claim document.records(stock, catalog)

  prove every id, item in stock.items { document.skus().count_of(item.sku) == 1 } by {
    count_on_pages(document.pages, stock, catalog, id)
  }
}

proof fn count_on_pages(pages: [SavedPage], stock: Stock, catalog: Catalog, id: ItemId) {
  require id < stock.items.size and id < catalog.homes.size and pages.size <= catalog.pages.size
  require every at, page in pages { are_skus_on(page.skus(), stock, catalog, at) }
  claim pages.flat_map(page => copy page.skus()).count_of(stock.items[id].sku)
    == if catalog.homes[id] is some(page) and page < pages.size { 1 } else { 0 }

  if pages.size > 0 { count_on_pages(pages[..pages.size - 1], stock, catalog, id) }
}

proof fn pages_share_no_sku(pages: [SavedPage]) {
  require pages.flat_map(page => copy page.skus()).all_distinct(sku => sku)
  claim every i in 0..pages.size {
    every j in 0..i {
      every sku in pages[i].skus() { not pages[j].skus().has(sku) }
    }
  }

  if pages.size > 0 { pages_share_no_sku(pages[..pages.size - 1]) }
}

proof fn opens_as_recorded(document: Document, stock: Stock, catalog: Catalog, opened: Catalog) {
  require catalog.fits(stock)
    and document.records(stock, catalog)
    and document.opens_as(stock, opened)
  claim opened == catalog

  prove every id, item in stock.items {
    every at, page in document.pages {
      (catalog.homes[id] == some(at)) == page.skus().has(item.sku)
    }
  }

  prove every id, _ in stock.items { opened.homes[id] == catalog.homes[id] } by {
    prove if opened.homes[id] is some(at) { document.pages[at].skus().has(stock.items[id].sku) }
    prove if catalog.homes[id] is some(at) { document.pages[at].skus().has(stock.items[id].sku) }
  }

  prove every at, page in catalog.pages { opened.pages[at] == page } by {
    permutation_has_same_items(page.order, stock.attributes)
  }
}

proof fn has_no_repeats(document: Document, stock: Stock, catalog: Catalog) {
  require document.records(stock, catalog)
  claim document.skus().all_distinct(sku => sku)
  claim document.placed_skus().all(sku => stock.items.any(item => item.sku == sku))
}
