// The questions that appear over a screen.
import extra/term_ui as ui
import /src/app { App, Dialog }
import /src/stock { tidy }

pub fn show(edit app: App, dialog: Dialog) {
  match dialog {
    :new_page(title) => new_page(edit app, title)
    :rename(page, title) => rename(edit app, page, title)
    :move(row) => move(edit app, row)
  }
}

fn new_page(edit app: App, take title: Text) {
  count = app.items_to_move().size.with_noun("item", "items")
  ui.dialog("new page", "New page for {count}", () => {
    is_accepted = title_input(edit title)
    app.dialog = :new_page(title)
    if is_accepted { app.move_to_new_page(tidy(title)) }
    cancel_key(edit app)
  })
}

fn rename(edit app: App, page: Size, take title: Text) {
  ui.dialog("rename", "Rename the page", () => {
    is_accepted = title_input(edit title)
    app.dialog = :rename(page, title)
    if is_accepted { app.rename(page, tidy(title)) }
    cancel_key(edit app)
  })
}

// Returns true when Enter is pressed, unless the title is blank.
fn title_input(edit title: Text) -> Bool {
  ui.text_input("title", edit title, placeholder: "Type a title") and not tidy(title).is_empty()
}

fn move(edit app: App, selected: Size) {
  var homes = List<Size?>()
  for page in 0..app.catalog.pages.size { homes.push(page) }
  homes.push(none)
  homes.retain(home => home != app.page)

  count = app.items_to_move().size.with_noun("item", "items")
  ui.dialog("move", "Move {count} to", () => {
    if homes.is_empty() {
      ui.text("There are no pages yet. Cancel, and press n to make one.")
    }

    height: ui.Length = :fixed(min(homes.size, 12))
    row = ui.list("homes", homes.size, selected, height: height, row => {
      ui.label(app.title_of(homes[row]))
    })

    app.dialog = :move(row)
    if row < homes.size and ui.is_pressed(:enter, help: "move") { app.move_to(homes[row]) }
    cancel_key(edit app)
  })
}

fn cancel_key(edit app: App) {
  if ui.is_pressed(:escape, help: "cancel") { app.dialog = none }
}
