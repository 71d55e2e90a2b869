// All that the program has worked out about one page of the catalog.
import ./catalog { Catalog }
import ./grid { Fork }
import ./holes { Coverage }
import ./stock { ItemId, Stock }
import ./survey { Survey, differ, has_exact_cells, has_exact_choices, has_twin, varies }

pub data Report {
  items: List<ItemId>,
  flagged: List<ItemId>,
  // The attributes that vary, in the page's order, with those that are switched off.
  varying: List<Text>,
  // The choices without which the others would still tell the same items apart.
  redundant: List<Text>,
  survey: Survey,
  coverage: Coverage,
  forks: List<Fork>,
}

pub fn Report.new(stock: Stock, catalog: Catalog, page: Size) -> Report {
  require page < catalog.pages.size

  // It's about the page's own items, and exactly the attributes that are switched on.
  claim catalog.has_exactly(page, result.items)
  claim has_exact_choices(result.survey, stock, result.items, catalog.pages[page].asked())
  claim has_exact_cells(result.survey, stock, result.items)

  // An item is flagged exactly when it isn't the only one on its page with its picks.
  claim every item: ItemId {
    result.flagged.has(item)
      == (result.items.has(item) and has_twin(stock, result.items, result.survey.choices, item))
  }

  claim result.coverage.is_right_for(stock, result.items, catalog.pages[page].asked())

  // The worker can switch on any attribute that varies.
  claim result.varying
    == catalog.pages[page].order.filter(attribute => differ(stock, result.items, attribute))

  items = catalog.items_on(page)
  found = Survey(stock, items, catalog.pages[page].switched_on())
  prove every item: ItemId {
    found.cells.any(cell => cell.items.size > 1 and cell.items.has(item))
      == (items.has(item) and has_twin(stock, items, found.choices, item))
  } by {
    survey.flags_are_exact(found, stock, items, item)
  }

  coverage = Coverage.of(found.cells, found.choices.size)
  proof holes.cells_stand_for_items(
    coverage,
    found,
    stock,
    items,
    catalog.pages[page].asked(),
    found.cells,
    items,
  )
  Report {
    items,
    flagged: found.flagged_items(),
    varying: catalog.pages[page].order.filter(attribute => varies(stock, items, attribute)),
    redundant: found.redundant_choices(),
    coverage,
    forks: grid.forks(found),
    survey: found,
  }
}
