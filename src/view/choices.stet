// The screen on which the worker orders one page's choices, and sees what that does.
import extra/term_ui as ui
import /src/app { App, GridCursor }
import /src/report { Report }
import ./combinations
import ./dialogs
import ./styles
import ./summary

pub fn show(edit app: App, page: Size, selected: Size, in_grid: GridCursor) {
  report = app.reports[page]
  var row = selected, cursor = in_grid
  ui.row(height: :fill, () => {
    ui.panel(app.title_of(page), width: :percent(35), () => {
      if report.varying.is_empty() { ui.text("No attribute varies.", style: styles.muted) }
      row = ui.list(
        "choices",
        report.varying.size,
        selected,
        at => choice_row(report, report.varying[at]),
      )
    })

    ui.panel("Combinations", width: :fill, () => combinations.show(app.stock, report, edit cursor))
  })

  summary.health(report)
  ui.autofocus("choices")
  if row < report.varying.size {
    if ui.is_pressed(:char('['), help: "earlier") { row = app.reorder_choice(page, row, -1) }
    if ui.is_pressed(:char(']'), help: "later") { row = app.reorder_choice(page, row, 1) }
    if ui.is_pressed(:char(' '), help: "switch on/off") {
      app.toggle_choice(page, report.varying[row])
    }
  }

  app.show_choices(page, row, cursor)

  // Tab would move the focus anyway, but it wouldn't be listed.
  if not report.forks.is_empty() and ui.has_focus("choices") and ui.is_pressed(:tab, help: "grid") {
    ui.focus("grid")
  }

  if ui.is_pressed(:char('i'), help: "row and clashes") {
    lines = combinations.details(app.stock, report, cursor.row)
    app.dialog = :details("Combinations", Frozen.of(lines))
  }

  if ui.is_pressed(:char('p'), help: "preview") { app.show_preview(page) }
  dialogs.split_key(edit app, page)
  if ui.is_pressed(:escape, help: "back") { app.show_sorting() }
}

fn choice_row(report: Report, attribute: Str) {
  choices = report.survey.choices
  position = choices.find_where(choice => choice.attribute == attribute)
    else return ui.label("-  {attribute} (off)", style: styles.muted)

  ui.label(
    "{position + 1}. {attribute}{if report.redundant.has(attribute) { " (not needed)" } else { "" }}"
  )
  ui.label("   {summary.option_list(choices[position].options)}", style: styles.muted)
}
