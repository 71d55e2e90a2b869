// A proposal of pages for items that are on none.
import ./catalog { Catalog }
import ./product { Settings }
import ./report { Report }
import ./stock { ItemId, Stock }

// A page that would be made or joined, by its position if every line were accepted. The report is
// on the page as it would then be.
pub data Line { page: Size, is_new: Bool, gained: List<ItemId>, report: Report }

pub type Gathering {
  // The catalog as it would be if every line were accepted.
  after: Catalog,
  pub readonly lines: List<Line>,
  // The items that are left out because what they're grouped by is blank.
  pub readonly blank: List<ItemId>,
}

// The incoming items are on no page, and in the supplier's order.
pub fn Gathering.new(
  stock: Stock,
  before: Catalog,
  incoming: [ItemId],
  settings: Settings,
) -> Gathering {
  require incoming.all(item => item < before.homes.size and before.homes[item] is none)

  var after = copy before, new_pages = Map<Text, Size>(), blank = List<ItemId>()
  for id in incoming {
    item = stock.items[id]
    product = settings.product_of(item) else {
      blank.push(id)
      continue
    }

    if not new_pages.has(product) {
      new_pages[product] = after.add_page(settings.new_page(stock, item))
    }

    after.move([id], new_pages[product])
  }

  Gathering { lines: lines_for(stock, before, after), after, blank }
}

fn lines_for(stock: Stock, before: Catalog, after: Catalog) -> List<Line> {
  var lines = List<Line>()
  for page, items in after.items_by_page() {
    gained = items.filter(item => before.homes[item] is none)
    if gained.is_empty() { continue }

    report = Report.with_items(stock, after, page, items)
    lines.push(Line { page, is_new: page >= before.pages.size, gained, report })
  }

  lines
}

pub fn Gathering.title_of(self, line: Line) -> Str { @after.pages[line.page].title }

// Returns the catalog with all but the lines at these positions carried out.
pub fn Gathering.accepted(self, before: Catalog, skipped: Set<Size>) -> Catalog {
  var catalog = copy before
  for at, line in @lines {
    if skipped.has(at) { continue }

    home = if line.is_new { catalog.add_page(@after.pages[line.page]) } else { line.page }
    catalog.move(line.gained, home)
  }

  catalog
}
