// The screen on which the worker reads a gathering's proposal, and accepts it.
import extra/term_ui as ui
import /src/app { App }
import /src/gathering { Gathering, Line }
import /src/stock { ItemId, Stock }
import ./styles
import ./summary

pub fn show(edit app: App, proposal: Frozen<Gathering>, selected: Size, skipped: Set<Size>) {
  var row = selected
  ui.panel("Proposal", height: :fill, () => {
    ui.text(totals(proposal, skipped), style: styles.strong)
    ui.label(settings_line(app))
    row = line_table(proposal, selected, skipped)
  })

  app.select_row(row)
  ui.autofocus("proposal")
  if proposal.lines.get(row) is some(line) {
    current_line(app.stock, proposal, line)
    if ui.is_pressed(:char(' '), help: "skip/take back") { app.toggle_skip() }
    if ui.is_pressed(:char('i'), help: "show items") {
      app.dialog = :details("Items", Frozen.of(line_details(app.stock, proposal, line)))
    }
  }

  if ui.is_pressed(:enter, help: "accept") { app.accept_gathering() }
  if ui.is_pressed(:escape, help: "cancel") { app.show_sorting() }
  if ui.is_pressed(:char('l'), help: "show left out") {
    app.dialog = :details("Left out", Frozen.of(left_out_details(app, proposal)))
  }

  if ui.is_pressed(:char('b'), help: "group by") {
    found = app.stock.attributes.find_where(attribute => app.settings.by == attribute)
    app.dialog = :group_by(if found is some(at) { at + 1 } else { 0 })
  }

  if ui.is_pressed(:char('a'), help: "attributes on/off") { app.dialog = :switch_attributes(0) }
}

fn totals(proposal: Gathering, skipped: Set<Size>) -> Text {
  kept = List.filled_by(proposal.lines.size, at => Size(at)).filter(at => not skipped.has(at))
  new_count = kept.count(at => proposal.lines[at].is_new)
  joined = (kept.size - new_count).with_commas()
  pages = "{new_count.with_noun("new page", "new pages")}, {joined} joined"

  (placed, left_out) = (proposal.placed_count(skipped), proposal.left_out_count())
  items = "{placed.with_noun("item", "items")} placed, {left_out.with_commas()} left out"
  if skipped.is_empty() { return "{pages} · {items}" }
  "{pages} · {items}, {(proposal.placed_count(Set()) - placed).with_commas()} skipped"
}

fn settings_line(app: App) -> Text {
  off = app.stock.attributes.filter(attribute => app.settings.switched_off.has(attribute))
  switches = if off.is_empty() { "all attributes on" } else { "switched off: {off.join(", ")}" }
  "Grouped by {app.settings.by else "name"} · {switches}"
}

// A longer count of missing combinations is cut, to leave room for the titles.
const max_missing_width = 24

// Returns the row that the cursor is on.
fn line_table(proposal: Gathering, selected: Size, skipped: Set<Size>) -> Size {
  columns: List<ui.TableColumn> = [
    ui.TableColumn { title: "", width: :fixed(4) },
    ui.TableColumn { title: "Title" },
    ui.TableColumn { title: "Page", width: :fixed(8) },
    ui.TableColumn { title: "Gains", width: :fit },
    ui.TableColumn { title: "Missing", width: :at_most(max_missing_width) },
    ui.TableColumn { title: "Flagged", width: :fit },
  ]
  ui.table_list("proposal", columns, proposal.lines.size, selected, (row, column) => {
    is_skipped = skipped.has(row)
    style = if is_skipped { styles.muted } else { styles.plain }
    ui.label(cells(proposal, proposal.lines[row], is_skipped)[column], style: style)
  })
}

fn cells(proposal: Gathering, line: Line, is_skipped: Bool) -> List<Text> {
  [
    if is_skipped { "skip" } else { "✓" },
    proposal.title_of(line),
    if line.is_new { "new" } else { "existing" },
    "{line.gained.size}",
    line.report.coverage.missing.decimal(),
    "{line.report.flagged.size}",
  ]
}

const max_skus_below = 4

// The table may have cut the title short, and two pages may have the same one.
fn current_line(stock: Stock, proposal: Gathering, line: Line) {
  skus = line.gained.first_items(max_skus_below).map(item => stock.items[item].sku)
  more = if line.gained.size > skus.size { " and {line.gained.size - skus.size} more" } else { "" }
  ui.label(proposal.title_of(line), style: styles.strong)
  ui.label("Gains {skus.join(", ")}{more}")
}

fn line_details(stock: Stock, proposal: Gathering, line: Line) -> List<Text> {
  report = line.report
  (gained, flagged) = (Set.of(line.gained), Set.of(report.flagged))
  kept = report.items.filter(item => not gained.has(item))
  counts =
    "Missing combinations: {report.coverage.missing.decimal()}. Flagged items: {flagged.size}."
  var lines: List<Text> = [proposal.title_of(line), counts]
  for (verb, items) in [("gains", line.gained), ("already has", kept)] {
    if items.is_empty() { continue }

    lines.append(["", "It {verb} {items.size.with_noun("item", "items")}:"])
    for item in items {
      lines.push("{if flagged.has(item) { "!" } else { " " }} {item_line(stock, item)}")
    }
  }

  lines
}

fn left_out_details(app: App, proposal: Gathering) -> List<Text> {
  var lines = List<Text>()
  if not proposal.blank.is_empty() {
    lines.push("Left out, with no {app.settings.by else "name"} to group by:")
    for item in proposal.blank { lines.push("  {item_line(app.stock, item)}") }
  }

  for repeat in proposal.repeats {
    if not lines.is_empty() { lines.push("") }
    lines.push("Left out of {app.title_of(repeat.page)}:")
    for item in repeat.items { lines.push("  {item_line(app.stock, item)}") }
    reason = if repeat.items.size == 1 { "because it matches" } else { "because each matches" }
    lines.append(summary.sku_lines(app.stock, reason, repeat.matched))
  }

  if lines.is_empty() { ["No item is left out."] } else { lines }
}

fn item_line(stock: Stock, id: ItemId) -> Text {
  item = stock.items[id]
  "{item.sku}  {item.name}  {summary.describe(item, stock.attributes)}"
}
