// The questions that appear over a screen.
import extra/term_ui as ui
import /src/app { App, Dialog, SaveRequest }
import /src/split_offer { SplitOffer }
import /src/text_rules { tidy }
import ./menu { Menu, list_height }
import ./slow

pub fn show(edit app: App, dialog: Dialog) {
  match dialog {
    :page_title(page, title) => page_title(edit app, page, title)
    :other_options(options, row) => other_options(edit app, options, row)
    :rename_option(attribute, option, name) => rename_option(edit app, attribute, option, name)
    :move(row) => move(edit app, row)
    :split(page, offer) => split(edit app, page, offer)
    :group_by(row) => group_by(edit app, row)
    :switch_attributes(row) => switch_attributes(edit app, row)
    :details(title, lines) => details(edit app, title, lines)
    :lost_items(skus) => lost_items(edit app, skus)
    :unsaved_changes => unsaved_changes(edit app)
    :changed_elsewhere(then_quits) => changed_elsewhere(edit app, then_quits)
  }
}

// Renames a page, or with none, makes one for the items that are to move.
fn page_title(edit app: App, page: Size?, take title: Text) {
  heading = if page is none { "New page for {moving_count(app)}" } else { "Rename the page" }
  ui.dialog("page title", heading, () => {
    is_accepted = ui.text_input("title", edit title, placeholder: "Type a title")
    app.dialog = :page_title(page, title)

    tidied = tidy(title)
    if is_accepted and not tidied.is_empty() {
      if page is some(at) { app.rename_page(at, tidied) } else { app.move_to_new_page(tidied) }
    }

    cancel_key(edit app)
  })
}

fn moving_count(app: App) -> Text { app.items_to_move().size.with_noun("item", "items") }

fn other_options(edit app: App, options: Frozen<List<(Text, Text)>>, selected: Size) {
  ui.dialog("other options", "Rename which option?", () => {
    menu = Menu { count: options.size, help: "rename", grows_for_long_rows: true }
    (row, is_chosen) = menu.show(selected, at => ui.text("{options[at].0}: {options[at].1}"))
    app.dialog = :other_options(options, row)
    if is_chosen { app.ask_for_option_name(options[row].0, options[row].1) }
    cancel_key(edit app)
  })
}

fn rename_option(edit app: App, attribute: Str, option: Str, take name: Text) {
  ui.dialog("rename option", "Rename this {attribute} on every page", () => {
    is_accepted = ui.text_input("name", edit name, placeholder: "The supplier's spelling")
    app.dialog = :rename_option(attribute, option, name)
    if is_accepted { app.rename_option(attribute, option, name) }
    cancel_key(edit app)
  })
}

fn move(edit app: App, selected: Size) {
  var homes = List<Size?>()
  for page in 0..app.catalog.pages.size { homes.push(page) }
  homes.push(none)
  homes.retain(home => home != app.page)

  ui.dialog("move", "Move {moving_count(app)} to", () => {
    if homes.is_empty() {
      ui.text("There are no pages yet. Cancel, and press n to make one.")
    }

    menu = Menu { count: homes.size, help: "move" }
    (row, is_chosen) = menu.show(selected, at => ui.label(app.title_of(homes[at])))
    app.dialog = :move(row)
    if is_chosen { app.move_to(homes[row]) }
    cancel_key(edit app)
  })
}

// The key that asks for a split, on either screen that says to press it.
pub fn split_key(edit app: App, page: Size) {
  if ui.is_pressed(:char('x'), help: "split") {
    slow.work_out(edit app, (edit next) => next.offer_split(page))
  }
}

fn split(edit app: App, page: Size, offer: Frozen<SplitOffer>) {
  ui.dialog("split", "Split {app.title_of(page)}?", width: :fixed(64), gap: 1, () => {
    before = app.reports[page].coverage.missing.decimal()
    item_count = offer.parts.sum(part => part.items.size)
    ui.text(
      "All {item_count} items are kept, on {offer.parts.size} pages. Missing combinations go from {before} to {offer.missing.decimal()}."
    )

    height = list_height(offer.parts.size)
    ui.scroll_list("parts", offer.parts.size, height: height, at => ui.row(gap: 2, () => {
      ui.label(offer.parts[at].title, width: :fill)
      ui.label(offer.parts[at].items.size.with_noun("item", "items"))
      ui.label("{offer.coverages[at].missing.decimal()} missing", align: :right, width: :fixed(12))
    }))

    if ui.is_pressed(:enter, help: "split") { app.accept_split(page, offer) }
    cancel_key(edit app)
  })
}

// The first row stands for the name, and each other for an attribute.
fn group_by(edit app: App, selected: Size) {
  ui.dialog("group by", "Group by", () => {
    names = ["name"] + app.stock.attributes
    menu = Menu { count: names.size, help: "group by this" }
    (row, is_chosen) = menu.show(selected, at => ui.text(names[at]))
    app.dialog = :group_by(row)
    if is_chosen {
      attribute: Text? = if row == 0 { none } else { names[row] }
      slow.work_out(edit app, (edit next) => next.group_by(attribute))
      app.dialog = none
    }

    cancel_key(edit app)
  })
}

fn switch_attributes(edit app: App, selected: Size) {
  ui.dialog("switch attributes", "Attributes", () => {
    attributes = copy app.stock.attributes
    if attributes.is_empty() { ui.text("The supplier's file has no attributes.") }

    menu = Menu { count: attributes.size, key: :char(' '), help: "switch on/off" }
    (row, is_chosen) = menu.show(selected, at => {
      state = if app.settings.switched_off.has(attributes[at]) { "off" } else { "on " }
      ui.text("{state} {attributes[at]}")
    })

    app.dialog = :switch_attributes(row)
    if is_chosen {
      slow.work_out(edit app, (edit next) => next.toggle_setting(attributes[row]))
    }

    if ui.is_pressed(:escape, help: "close") or ui.is_pressed(:enter) { app.dialog = none }
  })
}

// Shows text of any length, and leaves the keys at the bottom in sight.
fn details(edit app: App, title: Str, lines: [Text]) {
  ui.dialog("details", title, width: :fill, height: :percent(80), () => {
    ui.with_size((_, height) => {
      // A list that has the focus takes the keys itself, and then they aren't listed.
      if ui.is_pressed(:down, help: "scroll") { ui.scroll_by("lines", 1) }
      if ui.is_pressed(:up, help: "scroll") { ui.scroll_by("lines", -1) }
      if ui.is_pressed(:page_down, help: "next") { ui.scroll_by("lines", height) }
      if ui.is_pressed(:page_up, help: "previous") { ui.scroll_by("lines", -height) }
      ui.scroll_list("lines", lines.size, takes_focus: false, at => ui.text(lines[at]))
    })

    if ui.is_pressed(:escape, help: "close") { app.dialog = none }
  })
}

fn lost_items(edit app: App, skus: [Text]) {
  ui.dialog("lost items", "Items that the supplier no longer lists", () => {
    ui.text("Saving will take these off their pages: {skus.join(", ")}")
    if ui.is_pressed(:enter, help: "go on") or ui.is_pressed(:escape) { app.dialog = none }
  })
}

fn unsaved_changes(edit app: App) {
  ui.dialog("unsaved changes", "Save before quitting?", () => {
    ui.text("The catalog has changes that aren't saved.")
    if ui.is_pressed(:char('y'), help: "save and quit") {
      app.save_request = SaveRequest { then_quits: true }
    }

    if ui.is_pressed(:char('n'), help: "quit without saving") { ui.quit() }
    cancel_key(edit app)
  })
}

fn changed_elsewhere(edit app: App, then_quits: Bool) {
  ui.dialog("changed elsewhere", "Replace someone else's changes?", () => {
    ui.text("The catalog's file has changed since you opened or saved it.")

    // This isn't y, which may be pressed twice at the question before it.
    if ui.is_pressed(:char('r'), help: "replace them") {
      app.save_request = SaveRequest { then_quits, overwrites_others: true }
    }

    cancel_key(edit app)
  })
}

fn cancel_key(edit app: App) {
  if ui.is_pressed(:escape, help: "cancel") { app.dialog = none }
}
