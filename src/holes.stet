// Counts the combinations of a page's options that no item has.
import big { Integer }
import ./survey { Cell }

// The counts are big integers, because a few attributes that differ for every item, such as a
// barcode, multiply to more than 64 bits hold.
pub data Coverage { combinations: Integer, missing: Integer, is_mostly_holes: Bool }

spec fn distinct_options(cells: [Cell], choice: Int) -> Int {
  range_list(0, cells.size).count(
    at => not cells[..at].any(earlier => earlier.picks.get(choice) == cells[at].picks.get(choice))
  )
}

// The ways to pick an option for each of the first `choice_count` choices.
spec fn combination_count(cells: [Cell], choice_count: Int) -> Int {
  if choice_count <= 0 { return min(cells.size, 1) }
  combination_count(cells, choice_count - 1) * distinct_options(cells, choice_count - 1)
}

pub spec fn hole_count(cells: [Cell], choice_count: Int) -> Int {
  combination_count(cells, choice_count) - cells.size
}

pub fn Coverage.of(cells: [Cell], choice_count: Size) -> Coverage {
  claim result.missing.value() == hole_count(cells, choice_count)
  claim result.is_mostly_holes == (hole_count(cells, choice_count) > cells.size)

  var combinations = Integer.from_int(if cells.is_empty() { 0 } else { 1 })
  for choice in 0..choice_count {
    combinations = combinations.mul_int(option_count(cells, choice))
  }

  filled = Integer.from_int(cells.size)
  missing = combinations.sub(filled)
  Coverage { is_mostly_holes: missing.compare(filled) > 0, combinations, missing }
}

fn option_count(cells: [Cell], choice: Size) -> Int {
  claim result == distinct_options(cells, choice)

  var options = Set<Text>()
  for at, cell in cells {
    invariant every option: Text {
      options.has(option) == cells[..at].any(earlier => earlier.picks.get(choice) == some(option))
    }

    invariant options.size == range_list(0, at).count(
      i => not cells[..i].any(earlier => earlier.picks.get(choice) == cells[i].picks.get(choice))
    )

    options.add(cell.picks[choice])
  }

  options.size
}
