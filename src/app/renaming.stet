// Renaming an option from the preview.
part of app

pub fn App.ask_which_option(edit self, page: Size) {
  options = renaming.other_options(@stock, @reports[page])
  if options.is_empty() {
    @notice = "This page has no other option to rename."
  } else {
    @dialog = :other_options(Frozen.of(options), 0)
  }
}

pub fn App.ask_for_option_name(edit self, attribute: Str, option: Str) {
  if option.is_empty() {
    @notice = "A blank option can't be renamed."
  } else {
    @dialog = :rename_option(attribute, option, option)
  }
}

// Renames the option that shoppers see as `present`, on every page.
pub fn App.rename_option(edit self, attribute: Str, present: Str, typed: Str) {
  // No item moves, no page changes, and each item keeps all that the supplier says of it.
  claim @catalog.homes == (old @catalog).homes and identical(@catalog.pages, (old @catalog).pages)
  claim @stock.has_items_of(old @stock)

  // Every item that had the option now has the name.
  claim if not present.is_empty() and name_from(typed) is some(name) {
    has_renamed(@stock, old @stock, attribute, present, name)
  }

  @dialog = none
  if name_from(typed) == present { return }

  (was, flagged_before) = (copy @stock, @flagged_count())
  var catalog = @catalog.value
  catalog.names = renaming.names_after(@stock, attribute, present, typed)
  spec renamed = catalog.names
  @change_to(catalog)
  prove if not present.is_empty() and name_from(typed) is some(name) {
    has_renamed(@stock, was, attribute, present, name)
  } by {
    if name_from(typed) is some(name) {
      renaming.name_is_shown(@stock, was, renamed, attribute, present, name)
    }
  }

  @follow_option(was, attribute, present)

  if not renaming.has_joined_another(was, @stock, attribute, present) { return }

  @notice = "Another {attribute} has that name, so the two are now one option."
  newly_flagged = @flagged_count() - flagged_before
  if newly_flagged > 0 {
    @notice.add(" That flags {newly_flagged.with_noun("more item", "more items")}.")
  }
}

// Keeps the preview's cursor on an option, whose name has changed and perhaps its place.
fn App.follow_option(edit self, was: Stock, attribute: Str, option: Str) {
  :preview(page, _, picks) = @screen else return
  report = @reports[page]
  choice = report.survey.choices.get(picks.size) else return
  item = report.items.first_where(item => was.items[item].value(attribute) == option) else return
  row = if choice.attribute == attribute {
    choice.options.find(@stock.items[item].value(attribute)) else panic("it's on the page")
  } else {
    0
  }

  @select_row(row)
}

pub fn App.is_last_change_a_name(self) -> Bool {
  @history.last() is some(version) and version.catalog.names != @catalog.names
}
