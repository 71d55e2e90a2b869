// All that the program has worked out about one page of the catalog.
import ./catalog { Catalog }
import ./grid { Fork }
import ./holes { Coverage }
import ./stock { ItemId, Stock }
import ./survey { Survey, differ, has_exact_cells, has_exact_choices, has_twin, varies }

pub data Report {
  items: List<ItemId>,
  flagged: List<ItemId>,
  // The attributes that vary, in the page's order, with those that are switched off.
  varying: List<Text>,
  // The choices without which the others would still tell the same items apart.
  redundant: List<Text>,
  survey: Survey,
  coverage: Coverage,
  forks: List<Fork>,
}

// The report is about the page's own items, and exactly the attributes that are switched on.
pub spec fn Report.is_right_for(self, stock: Stock, catalog: Catalog, page: Size) -> Bool {
  own_page = catalog.pages.get(page) else return false
  catalog.has_exactly(page, @items)
    and has_exact_choices(@survey, stock, @items, own_page.asked())
    and has_exact_cells(@survey, stock, @items)
    and @coverage.is_right_for(stock, @items, own_page.asked())
    and @coverage.counts(@survey.cells, @survey.choices.size)
    and @varying == own_page.order.filter(attribute => differ(stock, @items, attribute))
    and @has_exact_flags(stock)
}

// An item is flagged exactly when it isn't the only one on its page with its picks.
spec fn Report.has_exact_flags(self, stock: Stock) -> Bool {
  every item: ItemId {
    @flagged.has(item) == (@items.has(item) and has_twin(stock, @items, @survey.choices, item))
  }
}

pub fn Report.new(stock: Stock, catalog: Catalog, page: Size) -> Report {
  claim result.is_right_for(stock, catalog, page)

  Report.with_items(stock, catalog, page, catalog.items_on(page))
}

// This saves a search of the whole catalog, which adds up over thousands of pages.
pub fn Report.with_items(stock: Stock, catalog: Catalog, page: Size, items: [ItemId]) -> Report {
  proved require catalog.has_exactly(page, items)
  claim result.is_right_for(stock, catalog, page)

  found = Survey(stock, items, catalog.pages[page].switched_on())
  prove every item: ItemId {
    found.cells.any(cell => cell.items.size > 1 and cell.items.has(item))
      == (items.has(item) and has_twin(stock, items, found.choices, item))
  } by {
    survey.flags_are_exact(found, stock, items, item)
  }

  coverage = Coverage.of(found.cells, found.choices.size)
  proof holes.cells_stand_for_items(
    coverage,
    found,
    stock,
    items,
    catalog.pages[page].asked(),
    found.cells,
    items,
  )
  Report {
    items,
    flagged: found.flagged_items(),
    varying: catalog.pages[page].order.filter(attribute => varies(stock, items, attribute)),
    redundant: found.redundant_choices(),
    coverage,
    forks: grid.forks(found),
    survey: found,
  }
}

pub spec fn are_right_for(reports: [Frozen<Report>], stock: Stock, catalog: Catalog) -> Bool {
  opaque
  reports.size == catalog.pages.size
    and every page, report in reports { report.is_right_for(stock, catalog, page) }
}

// Returns a report on each page of the catalog.
pub fn reports_on(stock: Stock, catalog: Catalog) -> List<Frozen<Report>> {
  claim are_right_for(result, stock, catalog)

  items = catalog.items_by_page()
  List.filled_by(
    items.size,
    page => Frozen.of(Report.with_items(stock, catalog, page, items[page])),
  )
}
