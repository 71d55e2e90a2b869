// Counts the combinations of a page's options that no item has.
part proofs/holes

import big { Integer }
import ./stock { ItemId, Stock }
import ./survey { Cell, Survey, description, differ, has_exact_cells, has_exact_choices, value_of }

// The counts are big integers, because a few attributes that differ for every item, such as a
// barcode, multiply to more than 64 bits hold.
pub data Coverage { combinations: Integer, missing: Integer, is_mostly_holes: Bool }

// The counts are right for a page that has these items, and may ask about these attributes. This is
// said of the supplier's values alone, so it doesn't depend on a survey.
pub spec fn Coverage.is_right_for(self, stock: Stock, items: [ItemId], attributes: [Text]) -> Bool {
  @combinations.value() == possible_count(stock, items, attributes)
    and @missing.value() == @combinations.value() - filled_count(stock, items, attributes)
    and @is_mostly_holes == (2 * @missing.value() > @combinations.value())
}

// The ways to pick, for each attribute, a value that one of the items has.
spec fn possible_count(stock: Stock, items: [ItemId], attributes: [Text]) -> Int {
  last = attributes.last() else return min(items.size, 1)
  possible_count(stock, items, attributes[..attributes.size - 1])
    * distinct(column(stock, items, last)).size
}

// Those of them that describe an item.
spec fn filled_count(stock: Stock, items: [ItemId], attributes: [Text]) -> Int {
  distinct(items.map(item => row(stock, item, attributes))).size
}

spec fn column(stock: Stock, items: [ItemId], attribute: Str) -> [Text] {
  items.map(item => copy value_of(stock, item, attribute))
}

spec fn row(stock: Stock, item: Int, attributes: [Text]) -> [Text] {
  attributes.map(attribute => copy value_of(stock, item, attribute))
}

pub spec fn have_same_items(a: [ItemId], b: [ItemId]) -> Bool {
  a.all(item => b.has(item)) and b.all(item => a.has(item))
}

// The list without its repeats.
spec fn distinct<T: Exact>(list: [T]) -> [T] {
  claim result.all_distinct(each => each)
  claim every each in list { result.has(each) }
  claim every each in result { list.has(each) }

  last = list.last() else return []
  earlier = list[..list.size - 1]
  if earlier.has(last) { distinct(earlier) } else { distinct(earlier) + [last] }
}

spec fn picked(cells: [Cell], choice: Int) -> [Text] {
  cells.map(cell => copy (cell.picks.get(choice) else ""))
}

// The ways to pick an option for each of the first `choice_count` choices.
spec fn combination_count(cells: [Cell], choice_count: Int) -> Int {
  if choice_count <= 0 { return min(cells.size, 1) }
  combination_count(cells, choice_count - 1) * distinct(picked(cells, choice_count - 1)).size
}

pub spec fn hole_count(cells: [Cell], choice_count: Int) -> Int {
  combination_count(cells, choice_count) - cells.size
}

pub spec fn Coverage.counts(self, cells: [Cell], choice_count: Int) -> Bool {
  @combinations.value() == combination_count(cells, choice_count)
    and @missing.value() == hole_count(cells, choice_count)
    and @is_mostly_holes == (hole_count(cells, choice_count) > cells.size)
}

pub fn Coverage.of(cells: [Cell], choice_count: Size) -> Coverage {
  claim result.counts(cells, choice_count)

  var combinations = Integer.from_int(if cells.is_empty() { 0 } else { 1 })
  for choice in 0..choice_count {
    combinations = combinations.mul_int(option_count(cells, choice))
  }

  filled = Integer.from_int(cells.size)
  missing = combinations.sub(filled)
  Coverage { is_mostly_holes: missing.compare(filled) > 0, combinations, missing }
}

fn option_count(cells: [Cell], choice: Size) -> Int {
  claim result == distinct(picked(cells, choice)).size

  var options = Set<Text>()
  for at, cell in cells {
    invariant every option: Text {
      options.has(option) == picked(cells[..at], choice).has(option)
    }

    invariant options.size == distinct(picked(cells[..at], choice)).size

    options.add(cell.picks[choice])
  }

  options.size
}
