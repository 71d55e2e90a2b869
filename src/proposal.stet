// A split as it's offered to the worker, with a title and a count of holes for each new page.
import big { Integer }
import unicode
import ./catalog { Part }
import ./holes { Coverage, hole_count }
import ./split
import ./stock { ItemId, Stock }
import ./survey { Cell, Choice, Survey }

// A title names a part's options only if it has this few.
const max_options_in_title = 3

// `coverages` has one for each part, and `missing` is their total.
pub data Proposal { parts: List<Part>, coverages: List<Coverage>, missing: Integer }

pub fn for_page(stock: Stock, title: Str, page: Survey) -> Proposal? {
  // A page gets a proposal exactly when it's mostly holes.
  claim (result is not none) == (hole_count(page.cells, page.choices.size) > page.cells.size)

  // The proposal has each of the page's items once, and fewer holes.
  claim if result is some(offer) {
    is_permutation(offer.parts.flat_map(part => part.items), items_in(page.cells))
  }

  claim if result is some(offer) {
    offer.missing.value() < hole_count(page.cells, page.choices.size)
  }

  choice_count = page.choices.size
  if not Coverage.of(page.cells, choice_count).is_mostly_holes { return none }

  groups = split.divide(page.cells, choice_count)
  titles = titles_for(stock, title, page, groups)
  var offer = Proposal { parts: [], coverages: [], missing: Integer.from_int(0) }
  for at, cells in groups {
    invariant offer.parts.flat_map(part => part.items)
      == items_in(groups[..at].flat_map(group => group))
    invariant offer.missing.value() == groups[..at].sum(group => hole_count(group, choice_count))

    coverage = Coverage.of(cells, choice_count)
    offer.parts.push(Part { title: titles[at], items: cells.flat_map(cell => cell.items) })
    offer.missing = offer.missing.add(coverage.missing)
    offer.coverages.push(coverage)
  }

  proof same_cells_have_same_items(groups.flat_map(group => group), page.cells)
  offer
}

spec fn items_in(cells: [Cell]) -> [ItemId] { cells.flat_map(cell => cell.items) }

proof fn same_cells_have_same_items(a: [Cell], b: [Cell]) {
  require is_permutation(a, b)
  claim is_permutation(items_in(a), items_in(b))

  // An item's count is a sum over the cells, and reordering them doesn't change a sum.
  prove every item: ItemId { items_in(a).count_of(item) == items_in(b).count_of(item) } by {
    count_by_cell(a, item)
    count_by_cell(b, item)
    permutation_sum(a, b, cell => cell.items.count_of(item))
  }
}

proof fn count_by_cell(cells: [Cell], item: ItemId) {
  claim items_in(cells).count_of(item) == cells.sum(cell => cell.items.count_of(item))
}

// A part whose items have a name of their own goes by that, and any other by the page's title.
fn titles_for(stock: Stock, title: Str, page: Survey, groups: [List<Cell>]) -> List<Text> {
  page_name = stock.shared_name(page.cells.flat_map(cell => cell.items))
  var titles = groups.map(cells => {
    name = stock.shared_name(cells.flat_map(cell => cell.items))
    if unicode.equals_no_case(name, page_name) { copy title } else { name }
  })

  namesakes = List.filled_by(titles.size, at => at).group_by(at => titles[at])
  for _, positions in namesakes {
    if positions.size == 1 { continue }
    for index, ending in endings(positions.map(at => groups[at]), page.choices) {
      titles[positions[index]].add(" - {ending}")
    }
  }

  titles
}

// Returns words that tell these groups apart. They're the options of the choice that does it with
// the fewest, or failing that, numbers.
fn endings(groups: [List<Cell>], choices: [Choice]) -> List<Text> {
  candidates = List.filled_by(choices.size, choice => groups.map(cells => {
    Set.of(cells.map(cell => cell.picks[choice])).keys()
  }))

  usable = candidates.filter(options => {
    options.all(own => own.size <= max_options_in_title)
      and Set.of(options.map(own => own.sorted())).size == groups.size
  })

  best = usable.min_by(options => options.sum(own => own.size))
    else return List.filled_by(groups.size, at => "{at + 1}")
  best.map(own => own.map(option => if option.is_empty() { "other" } else { option }).join("/"))
}
