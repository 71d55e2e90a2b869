// A split as it's offered to the worker, with a title and a count of holes for each new page.
part proofs/split_offer

import big { Integer }
import unicode
import ./catalog { Catalog, Part }
import ./holes { Coverage, have_same_items, hole_count }
import ./report { Report }
import ./split
import ./stock { ItemId, Stock }
import ./survey { Cell, Choice, Survey, has_exact_cells, items_in }
import ./title { shared_name }

// A title names a part's options only if it has this few.
const max_options_in_title = 3

// `coverages` has one for each part, and `missing` is their total.
pub data SplitOffer { parts: List<Part>, coverages: List<Coverage>, missing: Integer }

// The parts have each of these items once. The counts are those that they'd have as pages which may
// ask about these attributes, and none of them is mostly holes.
pub spec fn SplitOffer.divides(self, stock: Stock, items: [ItemId], attributes: [Text]) -> Bool {
  is_permutation(@parts.flat_map(part => part.items), items)
    and @coverages.size == @parts.size
    and @missing.value() == @coverages.sum(coverage => coverage.missing.value())
    and every at, coverage in @coverages {
      coverage.is_right_for(stock, @parts[at].items, attributes) and not coverage.is_mostly_holes
    }
}

// Each of these pages has its part's items and count of holes, and none is mostly holes.
pub spec fn SplitOffer.came_true(self, pages: [Frozen<Report>]) -> Bool {
  pages.size == @parts.size and pages.size == @coverages.size and every at, report in pages {
    have_same_items(report.items, @parts[at].items)
      and report.coverage.missing.value() == @coverages[at].missing.value()
      and not report.coverage.is_mostly_holes
  }
}

pub spec fn missing_on(pages: [Frozen<Report>]) -> Int {
  pages.sum(report => report.coverage.missing.value())
}

pub fn for_page(stock: Stock, catalog: Catalog, page: Size, report: Report) -> SplitOffer? {
  proved require report.is_right_for(stock, catalog, page)

  // A page gets an offer exactly when it's mostly holes.
  claim (result is not none) == report.coverage.is_mostly_holes

  // The offer has each of the page's items once, and fewer holes.
  claim if result is some(offer) {
    offer.divides(stock, report.items, catalog.pages[page].asked())
  }

  claim if result is some(offer) { offer.missing.value() < report.coverage.missing.value() }

  if not report.coverage.is_mostly_holes { return none }

  found = report.survey
  groups = split.divide(found.cells, found.choices.size)
  titles = titles_for(stock, catalog.pages[page].title, found, groups)
  var offer = SplitOffer { parts: [], coverages: [], missing: Integer.from_int(0) }
  for at, cells in groups {
    // The groups so far each have their part.
    invariant offer.lists(groups[..at], found.choices.size)

    coverage = Coverage.of(cells, found.choices.size)
    offer.parts.push(Part { title: titles[at], items: cells.flat_map(cell => cell.items) })
    offer.missing = offer.missing.add(coverage.missing)
    offer.coverages.push(coverage)
  }

  proof groups_divide_the_page(
    offer,
    groups,
    found,
    stock,
    report.items,
    catalog.pages[page].asked(),
  )
  offer
}

// A part whose items have a name of their own goes by that, and any other by the page's title.
fn titles_for(stock: Stock, title: Str, page: Survey, groups: [List<Cell>]) -> List<Text> {
  page_name = shared_name(stock, page.cells.flat_map(cell => cell.items))
  var titles = groups.map(cells => {
    name = shared_name(stock, cells.flat_map(cell => cell.items))
    if unicode.equals_no_case(name, page_name) { copy title } else { name }
  })

  namesakes = List.filled_by(titles.size, at => at).group_by(at => titles[at])
  for _, positions in namesakes {
    if positions.size == 1 { continue }
    for index, ending in endings(positions.map(at => groups[at]), page.choices) {
      titles[positions[index]].add(" - {ending}")
    }
  }

  titles
}

// Returns words that tell these groups apart. They're the options of the choice that does it with
// the fewest, or failing that, numbers.
fn endings(groups: [List<Cell>], choices: [Choice]) -> List<Text> {
  candidates = List.filled_by(choices.size, choice => groups.map(cells => {
    Set.of(cells.map(cell => cell.picks[choice])).keys()
  }))

  usable = candidates.filter(options => {
    options.all(own => own.size <= max_options_in_title)
      and Set.of(options.map(own => own.sorted())).size == groups.size
      and Set.of(options.map(own => ending_for(own))).size == groups.size
  })

  best = usable.min_by(options => options.sum(own => own.size))
    else return List.filled_by(groups.size, at => "{at + 1}")
  best.map(own => ending_for(own))
}

fn ending_for(options: [Text]) -> Text {
  options.map(option => if option.is_empty() { "other" } else { option }).join("/")
}
