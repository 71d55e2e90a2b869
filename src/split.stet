// Divides a page that's mostly holes into pages that aren't.
import ./cut
import ./holes { Coverage, hole_count }
import ./survey { Cell }

// Cuts the cells in two, and each half again, until no part is mostly holes.
//
// One cut may not help at all, but the whole always does. No part has more holes than cells, so the
// parts together have no more holes than the page has cells, and the page had more than that.
pub fn divide(cells: [Cell], choice_count: Size) -> List<List<Cell>> {
  // No cell is lost or repeated.
  claim is_permutation(result.flat_map(part => part), cells)
  claim result.sum(part => part.size) == cells.size
  claim every part in result { hole_count(part, choice_count) <= part.size }
  claim if hole_count(cells, choice_count) > cells.size {
    result.sum(part => hole_count(part, choice_count)) < hole_count(cells, choice_count)
  }

  if not Coverage.of(cells, choice_count).is_mostly_holes { return [copy cells] }

  found = cut.find(cells, choice_count) else panic("a page with holes has a choice that varies")
  var kept = cells.filter(cell => not found.takes(cell))
  var taken = cells.filter(cell => found.takes(cell))

  // The parts come roughly in the supplier's order.
  if found.takes(cells[0]) { swap(edit kept, edit taken) }
  divide(kept, choice_count) + divide(taken, choice_count)
}
