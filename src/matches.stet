// An index of the items that are on pages. An item matches one of them if they have the same option
// for every attribute that's on for that page.
import ./catalog { Catalog }
import ./stock { ItemId, Stock }
import ./survey { agree, value_of }

// An option for each of the supplier's attributes, or none for one that's switched off.
type Combination = List<Text?>

// For each combination, the pages that have it in the catalog's order, with their items that do.
pub type Matches { by_combination: Map<Combination, Map<Size, List<ItemId>>> }

spec fn options_of(stock: Stock, item: Int, switched_off: Set<Text>) -> [Text?] {
  stock.attributes.map(attribute => {
    if switched_off.has(attribute) { none } else { some(copy value_of(stock, item, attribute)) }
  })
}

// The index has the item's combination for this page.
spec fn Matches.has(self, stock: Stock, catalog: Catalog, page: Size, item: Int) -> Bool {
  options = options_of(stock, item, catalog.pages[page].switched_off)
  any combination, pages in @by_combination { combination == options and pages.has(page) }
}

// The index has every item that's on one of the first `count` pages.
pub spec fn Matches.covers(self, stock: Stock, catalog: Catalog, count: Int) -> Bool {
  every item, home in catalog.homes {
    if home is some(page) and page < count { @has(stock, catalog, page, item) }
  }
}

pub fn Matches.new(stock: Stock, catalog: Catalog) -> Matches {
  claim result.covers(stock, catalog, catalog.pages.size)

  var matches = Matches { by_combination: Map() }
  for page, items in catalog.items_by_page() {
    invariant matches.covers(stock, catalog, page)

    for at, item in items {
      invariant matches.covers(stock, catalog, page)
      invariant every done in items[..at] { matches.has(stock, catalog, page, done) }

      combination = combination_of(stock, item, catalog.pages[page].switched_off)
      matches.by_combination.get_or_insert(combination, Map()).get_or_insert(page, []).push(item)
    }
  }

  matches
}

fn combination_of(stock: Stock, id: ItemId, switched_off: Set<Text>) -> Combination {
  claim result == options_of(stock, id, switched_off)

  item = stock.items[id]
  stock.attributes.map(attribute => {
    if switched_off.has(attribute) { none } else { some(copy item.value(attribute)) }
  })
}

// Returns the page's items that this one matches, or none if there are none.
pub fn Matches.on_page(
  self,
  stock: Stock,
  catalog: Catalog,
  page: Size,
  item: ItemId,
) -> read List<ItemId>? {
  proved require catalog.fits(stock) and @covers(stock, catalog, catalog.pages.size)

  // No match is missed.
  claim if result is none {
    every other, home in catalog.homes {
      if home == some(page) { not agree(stock, other, item, catalog.pages[page].asked()) }
    }
  }

  combination = combination_of(stock, item, catalog.pages[page].switched_off)
  prove every other in 0..catalog.homes.size {
    if agree(stock, other, item, catalog.pages[page].asked()) {
      options_of(stock, other, catalog.pages[page].switched_off) == combination
    }
  }

  pages = try @by_combination.get(combination)
  pages.get(page)
}

// Returns the first of these pages that has just these attributes off, and a match for the item.
// The pages are in order, and there may be thousands, so it doesn't ask `on_page` about each.
pub fn Matches.first_page(
  self,
  stock: Stock,
  pages: [Size],
  switched_off: Set<Text>,
  item: ItemId,
) -> Size? {
  var at = 0
  for page, _ in try @by_combination.get(combination_of(stock, item, switched_off)) {
    while at < pages.size and pages[at] < page { at += 1 }
    if (try pages.get(at)) == page { return page }
  }

  none
}
