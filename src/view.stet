// What's common to every screen: the heading, the notice and the keys that work everywhere.
import extra/term_ui as ui
import ./app { App, SaveRequest }
import ./view/choices
import ./view/dialogs
import ./view/gather
import ./view/preview
import ./view/sorting
import ./view/styles

pub fn show(edit app: App) {
  // A notice stays until the next key.
  ui.intercept_keys(_ => {
    app.notice.clear()
    false
  })

  heading(app)
  screen(edit app)
  if not app.is_searching { shortcuts(edit app) }
  ui.text(app.notice, style: styles.strong)
  ui.key_help()
  if app.dialog is some(dialog) { dialogs.show(edit app, dialog) }
}

fn screen(edit app: App) {
  match app.screen {
    :sorting => sorting.show(edit app)
    :proposal(proposal, row, skipped) => gather.show(edit app, proposal, row, skipped)
    :choices(page, row, cursor) => choices.show(edit app, page, row, cursor)
    :preview(page, row, picks) => preview.show(edit app, page, row, picks)
  }
}

fn shortcuts(edit app: App) {
  // A proposal isn't in the catalog yet, so these keys wouldn't act on what's on the screen.
  if app.screen is not :proposal(_, _, _) {
    // The preview undoes only the kind of change that's made there.
    can_undo = app.screen is not :preview(_, _, _) or app.is_last_change_a_name()
    if can_undo and ui.is_pressed(:char('u'), help: "undo") { app.undo() }
    if ui.is_pressed(:char('s'), help: "save") { app.save_request = SaveRequest {} }
  }

  if ui.is_pressed(:char('q'), help: "quit") {
    if app.has_unsaved_changes() { app.dialog = :unsaved_changes } else { ui.quit() }
  }
}

fn heading(app: App) {
  placed = app.catalog.homes.count(home => home is not none)
  pages = app.catalog.pages.size.with_noun("page", "pages")
  ui.row(gap: 2, () => {
    ui.label("Product Page Grouper", style: styles.strong)
    if app.has_unsaved_changes() { ui.label("not saved", style: styles.missing) }
    ui.label("{placed} of {app.stock.items.size} items on {pages}", align: :right, width: :fill)
  })
}
