// A gathering proposes pages for items that are on none. The screen calls it the proposal.
part proofs/gathering

import ./catalog { Catalog }
import ./holes { have_same_items }
import ./matches { Matches }
import ./page_finder { PageFinder }
import ./product { Settings }
import ./report { Report }
import ./stock { ItemId, Stock }
import ./survey { agree, description, differ, has_twin }

// A page that would be made or joined, by its position if every line were accepted. The report is
// on the page as it would then be.
pub data Line { page: Size, is_new: Bool, gained: List<ItemId>, report: Report }

// Items that are left out of a page, because they match those that it has in every attribute that's
// on. Adding them would take those off sale.
pub data Repeat { page: Size, items: List<ItemId>, matched: List<ItemId> }

pub type Gathering {
  // The catalog as it would be if every line were accepted.
  after: Catalog,
  pub readonly lines: List<Line>,
  // The items that are left out because what they're grouped by is blank.
  pub readonly blank: List<ItemId>,
  pub readonly repeats: List<Repeat>,
}

// The catalog has the pages of `before` first and unchanged, and their items are still on them. No
// item that has joined one of them matches one that was there.
pub spec fn only_adds_to(catalog: Catalog, stock: Stock, before: Catalog) -> Bool {
  catalog.homes.size == before.homes.size
    and identical(catalog.names, before.names)
    and catalog.pages.size >= before.pages.size
    and (every at, page in before.pages { identical(catalog.pages[at], page) })
    and every item, home in before.homes {
      if home is some(page) {
        catalog.homes[item] == home and every other in 0..before.homes.size {
          if before.homes[other] is none and catalog.homes[other] == home {
            not agree(stock, item, other, before.pages[page].asked())
          }
        }
      }
    }
}

// The line says truly what its page would gain, and what it would then be like.
spec fn Line.is_right_for(self, stock: Stock, before: Catalog, after: Catalog) -> Bool {
  after.homes.size == before.homes.size
    and @report.is_right_for(stock, after, @page)
    and @is_new == (@page >= before.pages.size)
    and @gained.size > 0
    and every item: ItemId {
      @gained.has(item)
        == (item < before.homes.size
          and before.homes[item] is none
          and after.homes[item] == some(@page))
    }
}

pub spec fn Gathering.is_right_for(self, stock: Stock, before: Catalog) -> Bool {
  @after.fits(stock)
    and only_adds_to(@after, stock, before)
    and @lines.all_distinct(line => line.page)
    and every line in @lines { line.is_right_for(stock, before, @after) }
}

// The incoming items are on no page, and in the supplier's order.
pub fn Gathering.new(
  stock: Stock,
  before: Catalog,
  incoming: [ItemId],
  settings: Settings,
) -> Gathering {
  require incoming.all(item => item < before.homes.size and before.homes[item] is none)
  proved require before.fits(stock)
  claim result.is_right_for(stock, before)

  (finder, matches) = (PageFinder(stock, before, settings), Matches(stock, before))
  var after = copy before, new_pages = Map<Text, Size>()
  var blank = List<ItemId>(), repeats_by_first_match = Map<ItemId, Repeat>()
  for id in incoming {
    invariant after.fits(stock) and only_adds_to(after, stock, before)
    invariant every _, page in new_pages { page >= before.pages.size }

    item = stock.items[id]
    product = settings.product_of(stock, item) else {
      blank.push(id)
      continue
    }

    if finder.page_for(stock, matches, id, product) is some(page) {
      // This test alone decides whether the item joins, so the proof that nothing goes off sale
      // holds whichever page the finder chose.
      if matches.on_page(stock, before, page, id) is some(matched) {
        edit repeat = repeats_by_first_match.get_or_insert_by(matched[0], () => Repeat {
          page,
          items: [],
          matched,
        })

        repeat.items.push(id)
      } else {
        after.move([id], page)
      }
    } else {
      if not new_pages.has(product) {
        new_pages[product] = after.add_page(settings.new_page(stock, item))
      }

      after.move([id], new_pages[product])
    }
  }

  repeats = repeats_by_first_match.values()
  Gathering { lines: lines_for(stock, before, after), after, blank, repeats }
}

fn lines_for(stock: Stock, before: Catalog, after: Catalog) -> List<Line> {
  proved require after.homes.size == before.homes.size
  claim result.all_distinct(line => line.page)
  claim every line in result { line.is_right_for(stock, before, after) }

  var lines = List<Line>()
  for page, items in after.items_by_page() {
    invariant every line in lines { line.page < page and line.is_right_for(stock, before, after) }

    gained = items.filter(item => before.homes[item] is none)
    if gained.is_empty() { continue }

    report = Report.with_items(stock, after, page, items)
    lines.push(Line { page, is_new: page >= before.pages.size, gained, report })
  }

  lines
}

pub fn Gathering.title_of(self, line: Line) -> Str { @after.pages[line.page].title }

pub fn Gathering.placed_count(self, skipped: Set<Size>) -> Int {
  var count = 0
  for at, line in @lines {
    if not skipped.has(at) { count += line.gained.size }
  }

  count
}

pub fn Gathering.left_out_count(self) -> Int {
  @blank.size + @repeats.sum(repeat => repeat.items.size)
}

// The catalog has a page just like the one that the line is about, with the same items.
spec fn Gathering.has_page_for(self, line: Line, catalog: Catalog) -> Bool {
  catalog.homes.size == @after.homes.size
    and line.page < @after.pages.size
    and line.gained.first() is some(first)
    and catalog.homes.get(first) is some(some(page))
    and identical(catalog.pages[page], @after.pages[line.page])
    and every item in 0..catalog.homes.size {
      (catalog.homes[item] == some(page)) == (@after.homes[item] == some(line.page))
    }
}

// The first `count` lines have been carried out, apart from those that are skipped.
pub spec fn Gathering.is_carried_out(
  self,
  skipped: Set<Size>,
  count: Int,
  catalog: Catalog,
) -> Bool {
  every at, line in @lines {
    if at < count and not skipped.has(at) {
      @has_page_for(line, catalog)
    } else {
      every item in line.gained { catalog.homes.get(item) is some(none) }
    }
  }
}

// No item has moved but those that a line gains.
pub spec fn Gathering.accounts_for(self, before: Catalog, catalog: Catalog) -> Bool {
  every item, home in before.homes {
    catalog.homes.get(item) == some(home) or any line in @lines { line.gained.has(item) }
  }
}

// Returns the catalog with all but the lines at these positions carried out.
pub fn Gathering.accepted(self, stock: Stock, before: Catalog, skipped: Set<Size>) -> Catalog {
  proved require @is_right_for(stock, before)
  claim result.fits(stock) and only_adds_to(result, stock, before)
  claim @is_carried_out(skipped, @lines.size, result) and @accounts_for(before, result)

  var catalog = copy before
  for at, line in @lines {
    invariant catalog.fits(stock) and only_adds_to(catalog, stock, before)
    invariant @is_carried_out(skipped, at, catalog) and @accounts_for(before, catalog)
    invariant every item, home in catalog.homes {
      if home is some(page) and page < before.pages.size { @after.homes[item] == home }
    }

    if skipped.has(at) { continue }

    home = if line.is_new { catalog.add_page(@after.pages[line.page]) } else { line.page }
    catalog.move(line.gained, home)
  }

  catalog
}

// The items of a skipped line are on no page. Any other line's page has the items, the missing
// combinations and the flagged items that the line showed.
pub spec fn Gathering.came_true(
  self,
  skipped: Set<Size>,
  catalog: Catalog,
  reports: [Frozen<Report>],
) -> Bool {
  every at, line in @lines {
    if skipped.has(at) {
      every item in line.gained { catalog.homes.get(item) is some(none) }
    } else {
      line.gained.first() is some(first)
        and catalog.homes.get(first) is some(some(page))
        and reports.get(page) is some(report)
        and say_the_same(report, line.report)
    }
  }
}

spec fn say_the_same(a: Report, b: Report) -> Bool {
  have_same_items(a.items, b.items)
    and a.coverage.missing.value() == b.coverage.missing.value()
    and have_same_items(a.flagged, b.flagged)
}

// Each item that was for sale on one of these pages is for sale on the same page now.
pub spec fn all_stay_on_sale(before: [Frozen<Report>], now: [Frozen<Report>]) -> Bool {
  before.size <= now.size and every page, report in before {
    every item in report.items {
      if not report.flagged.has(item) {
        now[page].items.has(item) and not now[page].flagged.has(item)
      }
    }
  }
}
