// A grid of one page's combinations. The last choice runs across it, and the others run down it.
import unicode
import extra/term_ui as ui
import extra/tui { Run }
import /src/app { GridCursor }
import /src/grid { Fork }
import /src/report { Report }
import /src/stock { Stock }
import ./styles
import ./summary { option_list, option_name, path_name }

const max_option_width = 14

pub fn show(stock: Stock, report: Report, edit cursor: GridCursor) {
  choices = report.survey.choices
  last = choices.last() else {
    ui.text("Shoppers have no choices to make on this page.", style: styles.muted)
    return explain_flags(stock, report, [])
  }

  cursor.first_column = min(cursor.first_column, last.options.size - 1)
  if ui.is_pressed(:left) and cursor.first_column > 0 { cursor.first_column -= 1 }
  if ui.is_pressed(:right) and cursor.first_column + 1 < last.options.size {
    cursor.first_column += 1
  }

  ui.with_size((width, _) => {
    // No column is narrower than one cell, so this many fill the panel.
    columns = last.options[cursor.first_column..].first_items(width)
    titles = columns.map(option => column_text(option, option_name(option))).join("")

    // The labels get half of the room, or all that the columns and the scrollbar leave.
    room = max(width / 2, width - unicode.display_width(titles) - 1)
    label_width = min(widest_label(report), room)
    corner = unicode.fit(if cursor.first_column > 0 { "‹" } else { "" }, label_width)
    ui.label(corner + titles, style: styles.strong)

    cursor.row = ui.list("grid", report.forks.size, cursor.row, row => {
      grid_row(report, report.forks[row], label_width, columns)
    })
  })

  ui.separator()
  ui.column(height: :fixed(4), () => explain(stock, report, report.forks[cursor.row]))
  ui.label("● for sale   · missing   ! flagged   ←→ scroll", style: styles.muted)
}

// A fork before the last choice gets one row for all of its dead ends.
fn row_label(report: Report, fork: Fork) -> Text {
  choices = report.survey.choices
  if fork.picks.size + 1 == choices.size { return path_name(fork.picks) }

  absent = choices[fork.picks.size].options.size - fork.offered.size
  ending = if absent <= 2 { option_list(fork.dead_ends(choices)) } else { "{absent} others" }
  "{path_name(fork.picks)} › {ending}"
}

fn widest_label(report: Report) -> Int {
  report.forks.map(fork => unicode.display_width(row_label(report, fork))).max()
    else panic("a page with a choice has a fork")
}

fn column_text(option: Str, content: Str) -> Text {
  width = min(unicode.display_width(option_name(option)), max_option_width)
  "  " + unicode.center(unicode.truncate(content, width), width)
}

fn grid_row(report: Report, fork: Fork, label_width: Int, columns: [Text]) {
  is_last = fork.picks.size + 1 == report.survey.choices.size
  label_style = if is_last { styles.plain } else { styles.missing }
  var runs: List<Run> = [
    Run { text: unicode.fit(row_label(report, fork), label_width), style: label_style },
  ]
  for option in columns {
    (sign, style) = match if is_last { fork.offered.get(option) } else { none } {
      none => ("·", styles.missing)
      some(1) => ("●", styles.good)
      some(_) => ("!", styles.flagged)
    }

    runs.push(Run { text: column_text(option, sign), style })
  }

  ui.styled_text(runs, wraps: false)
}

fn explain(stock: Stock, report: Report, fork: Fork) {
  choices = report.survey.choices
  dead_ends = fork.dead_ends(choices)
  if dead_ends.is_empty() {
    ui.label("No dead end in this row.", style: styles.good)
  } else {
    next = choices[fork.picks.size].attribute
    ui.text(
      "Dead end after {path_name(fork.picks)}, at {next}: {option_list(dead_ends)}",
      style: styles.missing,
    )
  }

  if fork.picks.size + 1 == choices.size { explain_flags(stock, report, fork.picks) }
}

fn explain_flags(stock: Stock, report: Report, picks: [Text]) {
  for cell in report.survey.cells {
    if cell.is_flagged() and cell.picks.starts_with(picks) {
      ui.text("! {summary.clash(stock, cell)}", style: styles.flagged)
    }
  }
}
