// The first screen, where the worker moves items onto pages.
import unicode
import extra/term_ui as ui
import /src/app { App }
import /src/stock { ItemId }
import ./dialogs
import ./slow
import ./styles
import ./summary

pub fn show(edit app: App) {
  var under_cursor: ItemId? = none
  ui.row(height: :fill, () => {
    page_list(edit app)
    item_panel(edit app, edit under_cursor)
  })

  ui.autofocus("items")
  if not app.is_searching { shortcuts(edit app) }
  if under_cursor is some(item) { current_item(edit app, item) }
}

// A longer price wraps, to leave room for the rest of the item.
const max_price_width = 24

// The list may have had to cut this item short. If it's too long here as well, a key shows it all.
fn current_item(edit app: App, id: ItemId) {
  (item, attributes) = (app.stock.items[id], app.stock.attributes)
  has_price = not item.price.is_empty()

  // The price has a column of its own, so that a long name can't push it out of sight.
  ui.row(height: :at_most(4), gap: 2, () => {
    ui.column(width: :fill, () => {
      ui.text("{item.sku}  {item.name}", style: styles.strong)
      ui.text(summary.describe(item, attributes))
    })

    if has_price {
      ui.text("Price {item.price}", width: :at_most(max_price_width))
    }
  })

  if not app.is_searching and ui.is_pressed(:char('i'), help: "show whole item") {
    var lines: List<Text> = ["sku: {item.sku}", "name: {item.name}"]
    if has_price { lines.push("price: {item.price}") }
    for attribute in attributes {
      lines.push("{attribute}: {summary.option_label(item.value(attribute))}")
    }

    app.dialog = :details("Item", Frozen.of(lines))
  }
}

fn shortcuts(edit app: App) {
  if ui.is_pressed(:left) { ui.focus("pages") }
  if ui.is_pressed(:right) { ui.focus("items") }
  if ui.is_pressed(:char('/'), help: "find") { app.is_searching = true }
  if ui.is_pressed(:char(' '), help: "mark") { app.toggle_mark() }
  if ui.is_pressed(:char('a'), help: "mark all") { app.toggle_all_marks() }
  if ui.is_pressed(:char('n'), help: "new page") { app.ask_for_new_page() }
  if ui.is_pressed(:char('m'), help: "move to") { app.ask_where_to_move() }
  if ui.is_pressed(:char('g'), help: "gather") {
    slow.work_out(edit app, (edit next) => next.propose_gathering())
  }

  if ui.is_pressed(:escape) {
    if app.query.is_empty() { app.marked.clear() } else { app.query.clear() }
  }

  page = app.page else return
  if ui.is_pressed(:enter, help: "choices") { app.show_choices(page) }
  if ui.is_pressed(:char('p'), help: "preview") { app.show_preview(page) }
  dialogs.split_key(edit app, page)
  if ui.is_pressed(:char('r'), help: "rename") {
    app.dialog = :page_title(page, app.title_of(page))
  }

  if ui.is_pressed(:char('d'), help: "remove page") { app.remove_page(page) }
}

// The first row stands for the items that aren't on a page.
fn home_at(row: Size) -> Size? {
  if row == 0 { none } else { row - 1 }
}

fn page_list(edit app: App) {
  ui.panel("Pages", width: :percent(35), () => {
    selected = if app.page is some(page) { page + 1 } else { 0 }
    row = ui.list(
      "pages",
      app.catalog.pages.size + 1,
      selected,
      takes_focus: not app.is_searching,
      row => page_row(app, home_at(row)),
    )
    app.select_page(home_at(row))
  })
}

fn page_row(app: App, home: Size?) {
  ui.row(gap: 1, () => {
    ui.label(app.title_of(home), width: :fill)
    page = home else return ui.label("{app.catalog.items_on(none).size}")
    summary.badges(app.reports[page])
  })
}

fn item_panel(edit app: App, edit under_cursor: ItemId?) {
  marks = if app.marked.is_empty() { "" } else { " · {app.marked.size} marked" }
  ui.panel("{app.title_of(app.page)}{marks}", width: :fill, () => {
    if app.page is some(page) {
      summary.show(app.reports[page])
      ui.separator()
    }

    search_line(edit app)
    under_cursor = item_table(edit app)
  })
}

fn search_line(edit app: App) {
  if not app.is_searching and app.query.is_empty() { return }

  ui.row(gap: 1, () => {
    ui.label("Find:", style: styles.strong)
    if not app.is_searching { return ui.label("{app.query}  (Esc shows all)") }

    ui.autofocus("search")
    is_accepted = ui.text_input("search", edit app.query)
    if ui.has_changed("query", app.query) { app.item_row = 0 }
    is_canceled = ui.is_pressed(:escape, help: "show all")
    if is_canceled { app.query.clear() }
    if is_accepted or is_canceled {
      app.is_searching = false
      ui.focus("items")
    }
  })
}

// Returns the item under the cursor.
fn item_table(edit app: App) -> ItemId? {
  listed = app.listed_items()
  flagged = Set.of(if app.page is some(page) { app.reports[page].flagged } else { [] })
  ui.with_size((width, _) => {
    // These rows are from the last layout, when the list may have been longer.
    (first, end) = ui.visible_items("items")
    in_view = listed.first_items(end).last_items(end - first)
    app.item_row = ui.table_list(
      "items",
      item_columns(in_view.map(item => cells(app, flagged, item)), width),
      listed.size,
      app.item_row,
      takes_focus: not app.is_searching,
      (row, column) => {
        item = listed[row]
        style = if app.marked.has(item) {
          styles.marked
        } else if flagged.has(item) {
          styles.flagged
        } else {
          styles.plain
        }

        ui.label(cells(app, flagged, item)[column], style: style)
      },
    )
  })

  listed.get(app.item_row)
}

fn cells(app: App, flagged: Set<ItemId>, id: ItemId) -> List<Text> {
  item = app.stock.items[id]
  signs = "{if app.marked.has(id) { "✓" } else { " " }}{if flagged.has(id) { "!" } else { " " }}"
  [signs + item.sku, item.name, summary.describe(item, app.stock.attributes)]
}

fn item_columns(rows: [List<Text>], width: Size) -> List<ui.TableColumn> {
  (sku_title, name_title) = ("  SKU", "Name")
  sku = max(widest(rows, 0), sku_title.size)
  name = max(widest(rows, 1), name_title.size)
  values = widest(rows, 2)

  // There are two gaps and a scrollbar.
  room = max(width - 3, 0)
  sku_width = share(room, sku, name + values)
  name_width = share(room - sku_width, name, values)
  [
    ui.TableColumn { title: sku_title, width: :fixed(sku_width) },
    ui.TableColumn { title: name_title, width: :fixed(name_width) },
    ui.TableColumn { title: "Attributes" },
  ]
}

fn widest(rows: [List<Text>], column: Size) -> Int {
  rows.map(row => unicode.display_width(row[column])).max() else 0
}

// A column gets what it needs. If room runs out, those after it keep up to a third.
fn share(room: Int, need: Int, later_need: Int) -> Int {
  min(need, room - min(later_need, room / 3))
}
