// All that the program has worked out about one page of the catalog.
import ./catalog { Catalog }
import ./grid { Fork }
import ./holes { Coverage }
import ./stock { ItemId, Stock }
import ./survey { Survey, varies }

pub data Report {
  items: List<ItemId>,
  flagged: List<ItemId>,
  // The attributes that vary, in the page's order, with those that are switched off.
  varying: List<Text>,
  // The choices without which the others would still tell the same items apart.
  redundant: List<Text>,
  survey: Survey,
  coverage: Coverage,
  forks: List<Fork>,
}

pub fn Report.new(stock: Stock, catalog: Catalog, page: Size) -> Report {
  items = catalog.items_on(page)
  found = Survey(stock, items, catalog.pages[page].switched_on())
  Report {
    items,
    flagged: found.flagged_items(),
    varying: catalog.pages[page].order.filter(attribute => varies(stock, items, attribute)),
    redundant: found.redundant_choices(),
    coverage: Coverage.of(found.cells, found.choices.size),
    forks: grid.forks(found),
    survey: found,
  }
}
