// What the screen shows, and what each key does.
import extra/term_ui as ui
import ./app { App }

pub fn show(edit app: App) {
  ui.panel("Items", () => {
    app.item_row = ui.list("items", app.stock.items.size, app.item_row, row => {
      item = app.stock.items[row]
      ui.label("{item.sku}  {item.name}  {item.values.values().join("  ")}")
    })
  })

  if ui.is_pressed(:char('q'), help: "quit") { ui.quit() }
  ui.key_help()
}
