// A grid of one page's combinations. The last choice runs across it, and the others run down it.
import unicode
import extra/term_ui as ui
import extra/tui { Run }
import /src/app { GridCursor }
import /src/grid { Fork }
import /src/report { Report }
import /src/stock { Stock }
import /src/survey { Cell }
import ./styles
import ./summary { option_list, option_label, path_label }

const no_choices = "Shoppers have no choices to make on this page."

const explanation_rows = 4

// The blank cells before each column.
const gap = 2

// The width is the heading's, without the gap.
type Column { option: Text, width: Int }

pub fn show(stock: Stock, report: Report, edit cursor: GridCursor) {
  choices = report.survey.choices
  last = choices.last() else {
    ui.text(no_choices, style: styles.muted)
    return explain_flags(stock, flagged_cells(report))
  }

  cursor.first_column = min(cursor.first_column, last.options.size - 1)
  if ui.is_pressed(:left) and cursor.first_column > 0 { cursor.first_column -= 1 }
  if ui.is_pressed(:right) and cursor.first_column + 1 < last.options.size {
    cursor.first_column += 1
  }

  ui.with_size((width, _) => {
    // The last cell is for the scrollbar.
    room = width - 1
    options = last.options[cursor.first_column..]
    (label_width, columns) = lay_out(widest_label(report), options, room)
    titles = columns.map(column => column_text(column, option_label(column.option))).join("")
    heading = unicode.pad_end(" ".repeat(label_width) + titles, room)
    before = if cursor.first_column > 0 { "‹" } else { " " }
    after = if columns.size < options.size { "›" } else { "" }
    ui.label(before + heading.trim_prefix(" ") + after, style: styles.strong)

    cursor.row = ui.list("grid", report.forks.size, cursor.row, row => {
      grid_row(report, report.forks[row], label_width, columns)
    })
  })

  ui.separator()
  ui.column(
    height: :fixed(explanation_rows),
    () => explain(stock, report, report.forks[cursor.row]),
  )
  ui.label("● for sale   · missing   ! flagged   ←→ scroll", style: styles.muted)
}

// A fork before the last choice gets one row for all of its dead ends.
fn row_label(report: Report, fork: Fork) -> Text {
  choices = report.survey.choices
  if fork.picks.size + 1 == choices.size { return path_label(fork.picks) }

  absent = choices[fork.picks.size].options.size - fork.offered.size
  ending = if absent <= 2 { option_list(fork.dead_ends(choices)) } else { "{absent} others" }
  "{path_label(fork.picks)} › {ending}"
}

fn widest_label(report: Report) -> Int {
  report.forks.map(fork => unicode.display_width(row_label(report, fork))).max()
    else panic("a page with a choice has a fork")
}

// Returns the labels' width, and the columns that fit beside them. There's always a first one.
fn lay_out(label_need: Int, options: [Text], room: Int) -> (Int, List<Column>) {
  // No column is narrower than one cell, so this many fill the panel.
  columns = options.first_items(max(room, 1)).map(option => {
    Column { option, width: unicode.display_width(option_label(option)) }
  })

  // The labels may take half of the room, or less if that lets the first heading be whole.
  var label_width = min(label_need, (room + 1) / 2)
  first_need = gap + columns[0].width
  if first_need <= room { label_width = min(label_width, room - first_need) }

  var left = room - label_width, count = 0
  while count < columns.size and gap + columns[count].width <= left {
    left -= gap + columns[count].width
    count += 1
  }

  if count == 0 {
    return (label_width, [Column { ..columns[0], width: max(left - gap, 0) }])
  }

  // They also get all that the columns leave.
  (min(label_need, label_width + left), copy columns[..count])
}

fn column_text(column: Column, content: Str) -> Text {
  " ".repeat(gap) + unicode.center(unicode.truncate(content, column.width), column.width)
}

fn grid_row(report: Report, fork: Fork, label_width: Int, columns: [Column]) {
  is_last = fork.picks.size + 1 == report.survey.choices.size
  label_style = if is_last { styles.plain } else { styles.missing }
  var runs: List<Run> = [
    Run { text: unicode.fit(row_label(report, fork), label_width), style: label_style },
  ]
  for column in columns {
    (sign, style) = match if is_last { fork.offered.get(column.option) } else { none } {
      none => ("·", styles.missing)
      some(1) => ("●", styles.good)
      some(_) => ("!", styles.flagged)
    }

    runs.push(Run { text: column_text(column, sign), style })
  }

  ui.styled_text(runs, wraps: false)
}

fn explain(stock: Stock, report: Report, fork: Fork) {
  flagged = clashes(report, fork)
  for verdict in verdicts(report, fork, flagged.size) { ui.styled_text([verdict]) }
  explain_flags(stock, flagged.first_items(explanation_rows))
}

fn explain_flags(stock: Stock, cells: [Cell]) {
  for cell in cells {
    ui.text("! {summary.clash(stock, cell)}", style: styles.flagged)
  }
}

// The flagged combinations in this row. One for a fork before the last choice has no items.
fn clashes(report: Report, fork: Fork) -> List<Cell> {
  report.survey.cells.filter(cell => {
    cell.is_flagged()
      and cell.picks.size == fork.picks.size + 1
      and cell.picks.starts_with(fork.picks)
  })
}

// What's held back comes first, since a long list of dead ends could push it out of sight.
fn verdicts(report: Report, fork: Fork, held_back: Size) -> List<Run> {
  var found = List<Run>()
  if held_back > 0 {
    count = held_back.with_noun("combination is", "combinations are")
    found.push(Run { text: "! {count} held back from sale.", style: styles.flagged })
  }

  choices = report.survey.choices
  dead_ends = fork.dead_ends(choices)
  if not dead_ends.is_empty() {
    next = choices[fork.picks.size].attribute
    text = "Dead end after {path_label(fork.picks)}, at {next}: {option_list(dead_ends)}"
    found.push(Run { text, style: styles.missing })
  }

  if found.is_empty() {
    [Run { text: "No dead end in this row.", style: styles.good }]
  } else {
    found
  }
}

// Returns all that there is to say of this row, or of the page if it has no choices and so no rows.
pub fn details(stock: Stock, report: Report, row: Size) -> List<Text> {
  if report.forks.is_empty() {
    return [no_choices] + flagged_cells(report).flat_map(cell => summary.clash_lines(stock, cell))
  }

  fork = report.forks[row]
  flagged = clashes(report, fork)
  [row_label(report, fork)]
    + verdicts(report, fork, flagged.size).map(verdict => copy verdict.text)
    + flagged.flat_map(cell => summary.clash_lines(stock, cell))
}

fn flagged_cells(report: Report) -> List<Cell> {
  report.survey.cells.filter(cell => cell.is_flagged())
}
