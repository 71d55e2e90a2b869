// Renaming and removing a page, and arranging its choices.
part of app

pub fn App.rename_page(edit self, page: Size, title: Str) {
  @edit_page(page, (edit changed) => changed.title = title)
}

pub fn App.remove_page(edit self, page: Size) {
  @notice = "Removed {@title_of(page)}, and kept its items. Press u to undo that."
  var catalog = @catalog.value
  catalog.remove_page(page)
  @change_to(catalog)
  @select_page(none)
}

// Moves the choice in this row up or down by a step, and returns the row that it's then in.
pub fn App.reorder_choice(edit self, page: Size, row: Size, step: Int) -> Size {
  varying = copy @reports[page].varying
  neighbor = varying.get(row + step) else return row
  @edit_page(page, (edit changed) => changed.swap(varying[row], neighbor))
  row + step
}

pub fn App.toggle_choice(edit self, page: Size, attribute: Str) {
  // allow(slow-guard): it looks once through one page's attributes.
  @edit_page(page, (edit changed) => changed.toggle(attribute))
}

fn App.edit_page(edit self, page: Size, change: fn(edit Page)) {
  var catalog = @catalog.value, changed = @catalog.pages[page]
  change(edit changed)
  catalog.set_page(page, changed)
  @change_to(catalog)
}
