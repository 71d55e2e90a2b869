// A list in a dialog, from which the worker chooses a row with a key.
import extra/term_ui as ui
import extra/tui { Key }

// A longer list scrolls.
const max_lines = 12

pub data Menu {
  count: Size,
  key: Key = :enter,
  // What the key does, for the bottom of the screen.
  help: Str,
  // Without this it has a line for each row, so rows that wrap make it scroll sooner.
  grows_for_long_rows: Bool = false,
}

// Returns the row that's selected, and whether it has just been chosen.
pub fn Menu.show(self, selected: Size, draw_row: fn(Size)) -> (Size, Bool) {
  height = if @grows_for_long_rows { ui.Length.at_most(max_lines) } else { list_height(@count) }
  row = ui.list("menu", @count, selected, height: height, draw_row)
  (row, row < @count and ui.is_pressed(@key, help: @help))
}

pub fn list_height(count: Size) -> ui.Length { :fixed(min(count, max_lines)) }
