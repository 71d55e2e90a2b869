// Divides a page that's mostly holes into pages that aren't.
import ./cut
import ./holes { Coverage }
import ./survey { Cell }

// Cuts the cells in two, and each half again, until no part is mostly holes.
//
// One cut may not help at all, but the whole always does. No part has more holes than cells, so the
// parts together have no more holes than the page has cells, and the page had more than that.
pub fn divide(cells: [Cell], choice_count: Size) -> List<List<Cell>> {
  if not Coverage.of(cells, choice_count).is_mostly_holes { return [copy cells] }

  found = cut.find(cells, choice_count) else panic("a page with holes has a choice that varies")
  var kept = cells.filter(cell => not found.takes(cell))
  var taken = cells.filter(cell => found.takes(cell))

  // The parts come roughly in the supplier's order.
  if found.takes(cells[0]) { swap(edit kept, edit taken) }
  divide(kept, choice_count) + divide(taken, choice_count)
}
