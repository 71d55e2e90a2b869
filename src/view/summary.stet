// The words and signs that several screens use for pages and items.
import unicode
import extra/term_ui as ui
import /src/report { Report }
import /src/stock { Item, ItemId, Stock }
import /src/survey { Cell }
import /src/text_rules { blank_label }
import ./styles

pub fn badges(report: Report) {
  if not report.flagged.is_empty() { ui.label("!", style: styles.flagged) }
  if report.coverage.is_mostly_holes {
    ui.label("○○", style: styles.missing)
  } else if not report.coverage.missing.is_zero() {
    ui.label("○", style: styles.missing)
  }

  ui.label("{report.items.size}")
}

pub fn show(report: Report) {
  if report.items.is_empty() {
    return ui.label("This page has no items.", style: styles.muted)
  }

  choices = report.survey.choices.map(choice => "{choice.attribute} ({choice.options.size})")
  ui.text("Choices: {if choices.is_empty() { "none" } else { choices.join(" › ") }}")
  health(report)
}

pub fn health(report: Report) {
  coverage = report.coverage
  if coverage.missing.is_zero() {
    ui.label("No combination is missing.", style: styles.good)
  } else {
    sign = if coverage.is_mostly_holes { "○○" } else { "○" }
    count = "{coverage.missing.decimal()} of {coverage.combinations.decimal()}"
    ui.text("{sign} {count} combinations missing", style: styles.missing)
    if coverage.is_mostly_holes {
      ui.label("Mostly holes. Press x to split it.", style: styles.strong)
    }
  }

  if not report.flagged.is_empty() {
    ui.text("! The choices can't tell {report.flagged.size} items apart", style: styles.flagged)
  }
}

pub fn option_label(option: Str) -> Str {
  if option.is_empty() { blank_label } else { option }
}

pub fn option_list(options: [Text]) -> Text {
  options.map(option => option_label(option)).join(", ")
}

pub fn path_label(picks: [Text]) -> Text { picks.map(option => option_label(option)).join(" › ") }

// Says which items a flagged cell has, and what they have in common.
pub fn clash(stock: Stock, cell: Cell) -> Text {
  "{clash_start(cell)} {cell.items.map(item => stock.items[item].sku).join(", ")}"
}

fn clash_start(cell: Cell) -> Text {
  if cell.picks.is_empty() {
    "Nothing tells these apart:"
  } else {
    "{path_label(cell.picks)} could be any of"
  }
}

// The room in a dialog that fills a terminal of 80 columns.
const line_width = 75

// The same words, in lines for a dialog.
pub fn clash_lines(stock: Stock, cell: Cell) -> List<Text> {
  sku_lines(stock, clash_start(cell), cell.items)
}

// Lists SKUs after these words, in lines that end between them. Wrapping would break a SKU at a
// hyphen.
pub fn sku_lines(stock: Stock, start: Str, items: [ItemId]) -> List<Text> {
  var lines = List<Text>(), line: Text = start
  for at, item in items {
    sku = "{stock.items[item].sku}{if at + 1 < items.size { "," } else { "" }}"
    if unicode.display_width(line) + 1 + unicode.display_width(sku) <= line_width {
      line.add(" {sku}")
    } else {
      lines.push(replace(edit line, sku))
    }
  }

  lines.push(line)
  lines
}

pub fn describe(item: Item, attributes: [Text]) -> Text {
  attributes
    .map(attribute => item.value(attribute))
    .filter(value => not value.is_empty())
    .join(" · ")
}
