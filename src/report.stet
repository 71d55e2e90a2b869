// All that the program has worked out about one page of the catalog.
import ./catalog { Catalog }
import ./holes { Coverage }
import ./stock { ItemId, Stock }
import ./survey { Survey }

pub data Report { items: List<ItemId>, flagged: List<ItemId>, survey: Survey, coverage: Coverage }

pub fn Report.new(stock: Stock, catalog: Catalog, page: Size) -> Report {
  items = catalog.items_on(page)
  found = Survey(stock, items, stock.attributes)
  Report {
    items,
    flagged: found.flagged_items(),
    coverage: Coverage.of(found.cells, found.choices.size),
    survey: found,
  }
}
