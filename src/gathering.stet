// A proposal of pages for items that are on none.
import ./catalog { Catalog }
import ./page_finder { PageFinder }
import ./product { Settings }
import ./report { Report }
import ./stock { ItemId, Stock }

// A page that would be made or joined, by its position if every line were accepted. The report is
// on the page as it would then be.
pub data Line { page: Size, is_new: Bool, gained: List<ItemId>, report: Report }

// Items that are left out of a page, because they match those that it has in every attribute that's
// on. Adding them would take those off sale.
pub data Repeat { page: Size, items: List<ItemId>, matched: List<ItemId> }

// A page, and an option for each attribute that it has on.
type Slot = (Size, List<Text>)

pub type Gathering {
  // The catalog as it would be if every line were accepted.
  after: Catalog,
  pub readonly lines: List<Line>,
  // The items that are left out because what they're grouped by is blank.
  pub readonly blank: List<ItemId>,
  pub readonly repeats: List<Repeat>,
}

// The incoming items are on no page, and in the supplier's order.
pub fn Gathering.new(
  stock: Stock,
  before: Catalog,
  incoming: [ItemId],
  settings: Settings,
) -> Gathering {
  require incoming.all(item => item < before.homes.size and before.homes[item] is none)

  (finder, filled) = (PageFinder(stock, before, settings), filled_slots(stock, before))
  var after = copy before, new_pages = Map<Text, Size>()
  var blank = List<ItemId>(), repeated = Map<Slot, List<ItemId>>()
  for id in incoming {
    item = stock.items[id]
    product = settings.product_of(item) else {
      blank.push(id)
      continue
    }

    if finder.page_for(item, product) is some(page) {
      slot = slot_of(stock, before, page, id)
      if filled.has(slot) {
        repeated.get_or_insert(slot, []).push(id)
      } else {
        after.move([id], page)
      }
    } else {
      if not new_pages.has(product) {
        new_pages[product] = after.add_page(settings.new_page(stock, item))
      }

      after.move([id], new_pages[product])
    }
  }

  repeats = repeated.map((slot, items) => Repeat { page: slot.0, items, matched: filled[slot] })
  Gathering { lines: lines_for(stock, before, after), after, blank, repeats }
}

fn slot_of(stock: Stock, catalog: Catalog, page: Size, item: ItemId) -> Slot {
  attributes = catalog.pages[page].switched_on()
  (page, attributes.map(attribute => copy stock.items[item].value(attribute)))
}

fn filled_slots(stock: Stock, catalog: Catalog) -> Map<Slot, List<ItemId>> {
  var filled = Map<Slot, List<ItemId>>()
  for item, home in catalog.homes {
    if home is some(page) {
      filled.get_or_insert(slot_of(stock, catalog, page, item), []).push(item)
    }
  }

  filled
}

fn lines_for(stock: Stock, before: Catalog, after: Catalog) -> List<Line> {
  var lines = List<Line>()
  for page, items in after.items_by_page() {
    gained = items.filter(item => before.homes[item] is none)
    if gained.is_empty() { continue }

    report = Report.with_items(stock, after, page, items)
    lines.push(Line { page, is_new: page >= before.pages.size, gained, report })
  }

  lines
}

pub fn Gathering.title_of(self, line: Line) -> Str { @after.pages[line.page].title }

pub fn Gathering.placed_count(self, skipped: Set<Size>) -> Int {
  var count = 0
  for at, line in @lines {
    if not skipped.has(at) { count += line.gained.size }
  }

  count
}

pub fn Gathering.left_out_count(self) -> Int {
  @blank.size + @repeats.sum(repeat => repeat.items.size)
}

// Returns the catalog with all but the lines at these positions carried out.
pub fn Gathering.accepted(self, before: Catalog, skipped: Set<Size>) -> Catalog {
  var catalog = copy before
  for at, line in @lines {
    if skipped.has(at) { continue }

    home = if line.is_new { catalog.add_page(@after.pages[line.page]) } else { line.page }
    catalog.move(line.gained, home)
  }

  catalog
}
