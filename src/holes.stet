// Counts the combinations of a page's options that no item has.
import big { Integer }
import ./survey { Cell }

// The counts are big integers, because a few attributes that differ for every item, such as a
// barcode, multiply to more than 64 bits hold.
pub data Coverage { combinations: Integer, missing: Integer, is_mostly_holes: Bool }

pub fn Coverage.of(cells: [Cell], choice_count: Size) -> Coverage {
  var combinations = Integer.from_int(if cells.is_empty() { 0 } else { 1 })
  for choice in 0..choice_count {
    combinations = combinations.mul_int(option_count(cells, choice))
  }

  filled = Integer.from_int(cells.size)
  missing = combinations.sub(filled)
  Coverage { is_mostly_holes: missing.compare(filled) > 0, combinations, missing }
}

fn option_count(cells: [Cell], choice: Size) -> Int {
  var options = Set<Text>()
  for cell in cells { options.add(cell.picks[choice]) }
  options.size
}
