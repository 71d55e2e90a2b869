// The screen on which the worker shops a page, one choice after another.
import extra/term_ui as ui
import extra/tui
import /src/app { App }
import /src/report { Report }
import /src/shop
import /src/stock { Stock }
import /src/survey { Choice }
import ./styles
import ./summary { option_label, path_label }

pub fn show(edit app: App, page: Size, selected: Size, picks: [Text]) {
  report = copy app.reports[page]
  ui.row(height: :fill, () => {
    ui.panel(
      "Preview {page + 1} of {app.catalog.pages.size}",
      width: :percent(45),
      padding: (1, 0),
      () => { product(app.stock, app.title_of(page), report, picks) },
    )

    if report.survey.choices.get(picks.size) is some(choice) {
      ui.panel(
        "Choose {choice.attribute}",
        width: :fill,
        () => options(edit app, page, selected, picks, choice),
      )
    } else {
      ui.panel("Basket", width: :fill, padding: (1, 0), () => basket(app.stock, report, picks))
    }
  })

  if ui.is_pressed(:char('o'), help: "rename other option") { app.ask_which_option(page) }
  if not picks.is_empty() and (ui.is_pressed(:backspace, help: "unpick") or ui.is_pressed(:left)) {
    app.unpick(page, picks)
  }

  page_count = app.catalog.pages.size
  if ui.is_pressed(:char('['), help: "previous page") {
    app.show_preview((page - 1).floor_mod(page_count))
  }

  if ui.is_pressed(:char(']'), help: "next page") { app.show_preview((page + 1) % page_count) }
  if ui.is_pressed(:escape, help: "back") { app.show_sorting() }
}

fn product(stock: Stock, title: Str, report: Report, picks: [Text]) {
  ui.text(title, style: styles.strong)
  if report.items.first() is some(item) {
    shared = stock.attributes.filter(attribute => not report.varying.has(attribute))
    ui.text(summary.describe(stock.items[item], shared), style: styles.muted)
  }

  ui.label("")
  for at, choice in report.survey.choices {
    if at < picks.size {
      ui.text("✓ {choice.attribute}: {option_label(picks[at])}", style: styles.good)
    } else if at == picks.size {
      ui.label("› {choice.attribute}", style: styles.strong)
    } else {
      ui.label("  {choice.attribute}", style: styles.muted)
    }
  }
}

fn options(edit app: App, page: Size, selected: Size, picks: [Text], choice: Choice) {
  report = copy app.reports[page]
  row = ui.list("options", choice.options.size, selected, at => {
    option_row(report, picks + [choice.options[at]], choice.options[at])
  })

  app.select_row(row)
  if ui.is_pressed(:enter, help: "pick") or ui.is_pressed(:right) {
    next = picks + [choice.options[row]]
    match shop.prospect(report.survey, next) {
      :open(_) => app.show_preview(page, next)
      :held_back => app.notice = "Held back: every item that's {path_label(next)} is flagged."
      :dead_end => app.notice = "Dead end: no item is {path_label(next)}."
    }
  }

  if ui.is_pressed(:char('r'), help: "rename") {
    app.ask_for_option_name(choice.attribute, choice.options[row])
  }
}

fn option_row(report: Report, picks: [Text], option: Str) {
  (sign, remark, style) = match shop.prospect(report.survey, picks) {
    :open(item_count) => (" ", item_count.with_noun("item", "items"), styles.plain)
    :held_back => ("!", "held back", styles.flagged)
    :dead_end => ("✗", "dead end", styles.missing)
  }

  ui.row(gap: 1, style: style, () => {
    ui.label(sign)
    ui.text(option_label(option), width: :fill)
    ui.label(remark)
  })
}

fn basket(stock: Stock, report: Report, picks: [Text]) {
  // Only a page that has no choices gets this far without an item.
  chosen = shop.item_for(report.survey, picks) else {
    ui.label("Nothing on this page is for sale.", style: styles.missing)
    for cell in report.survey.cells { ui.text(summary.clash(stock, cell), style: styles.flagged) }
    return
  }

  item = stock.items[chosen]
  ui.with_size((width, _) => {
    ui.text(item.name, style: styles.strong)
    ui.text(summary.describe(item, stock.attributes))
    ui.label("")
    field("SKU    ", item.sku, width)
    if not item.price.is_empty() { field("Price  ", item.price, width) }
  })
}

// The value wraps beside its heading. Its height is fixed, so a long name gives way to it.
fn field(heading: Str, value: Str, width: Size) {
  rows = tui.wrap([tui.Run { text: value }], max(width - heading.size, 1))
  ui.row(height: :fixed(rows.size), () => {
    ui.label(heading, width: :fixed(heading.size))
    ui.text(value, width: :fill)
  })
}
