// Says how healthy a page is, in a few signs or in a few lines.
import extra/term_ui as ui
import /src/report { Report }
import ./styles

pub fn badges(report: Report) {
  if not report.flagged.is_empty() { ui.label("!", style: styles.flagged) }
  if report.coverage.is_mostly_holes {
    ui.label("○○", style: styles.missing)
  } else if not report.coverage.missing.is_zero() {
    ui.label("○", style: styles.missing)
  }

  ui.label("{report.items.size}")
}

pub fn show(report: Report) {
  if report.items.is_empty() {
    return ui.label("This page has no items.", style: styles.muted)
  }

  choices = report.survey.choices.map(choice => "{choice.attribute} ({choice.options.size})")
  ui.text("Choices: {if choices.is_empty() { "none" } else { choices.join(" › ") }}")

  coverage = report.coverage
  if coverage.missing.is_zero() {
    ui.label("No combination is missing.", style: styles.good)
  } else {
    verdict = if coverage.is_mostly_holes { "○○ Mostly holes:" } else { "○" }
    count = "{coverage.missing.decimal()} of {coverage.combinations.decimal()}"
    ui.text("{verdict} {count} combinations missing", style: styles.missing)
  }

  if not report.flagged.is_empty() {
    ui.text("! The choices can't tell {report.flagged.size} items apart", style: styles.flagged)
  }
}

pub fn option_name(option: Str) -> Str {
  if option.is_empty() { "(none)" } else { option }
}

pub fn option_list(options: [Text]) -> Text {
  options.map(option => option_name(option)).join(", ")
}
