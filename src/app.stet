// The state of the interface, and what the worker can do to it. Nothing here uses a port.
import ./catalog { Catalog, Page }
import ./gathering { Gathering, all_stay_on_sale }
import ./names { name_from }
import ./product { Settings }
import ./split_offer { SplitOffer, missing_on }
import ./renaming { has_renamed }
import ./report { Report, are_right_for, reports_on }
import ./search
import ./shop
import ./stock { ItemId, Stock }
import ./title { shared_name }

pub type Dialog =
  | new_page(title: Text)
  | rename_page(page: Size, title: Text)
  | other_options(options: Frozen<List<(Text, Text)>>, row: Size)
  | rename_option(attribute: Text, option: Text, name: Text)
  | move(row: Size)
  | split(page: Size, offer: Frozen<SplitOffer>)
  | group_by(row: Size)
  | switch_attributes(row: Size)
  | details(title: Text, lines: Frozen<List<Text>>)
  | lost_items(skus: List<Text>)
  | unsaved_changes
  | changed_elsewhere(then_quits: Bool)

// The view only asks for a save, and main carries it out.
pub data SaveRequest { then_quits: Bool = false, overwrites_others: Bool = false }

// The screens other than `sorting` are about one page, which is also the selected one.
pub type Screen =
  | sorting
  | choices(page: Size, row: Size, cursor: GridCursor)
  | preview(page: Size, picks: List<Text>)

pub data GridCursor { row: Size = 0, first_column: Size = 0 }

// What undo goes back to.
pub data Version { catalog: Frozen<Catalog>, page: Size? }

// The state is copied at each key, so its large parts are frozen.
pub type App {
  // Its options go by the catalog's names.
  pub readonly stock: Frozen<Stock>,
  pub readonly search_texts: Frozen<List<Text>>,
  pub readonly catalog: Frozen<Catalog>,
  // A report on each page of the catalog, kept because drawing needs them many times for each key.
  pub readonly reports: List<Frozen<Report>>,
  // The catalog that the file holds, or none if the file may be out of date.
  pub saved: Frozen<Catalog>?,
  pub save_request: SaveRequest? = none,
  pub readonly history: List<Version> = [],
  // The page whose items are listed, or none for the items that aren't on a page.
  pub page: Size? = none,
  pub item_row: Size = 0,
  pub option_row: Size = 0,
  pub marked: Set<ItemId> = Set(),
  pub query: Text = "",
  pub is_searching: Bool = false,
  pub screen: Screen = :sorting,
  // While there's a proposal for gathering items, it's shown in place of the screen.
  pub readonly gathering: Frozen<Gathering>? = none,
  pub readonly settings: Settings = Settings {},
  pub line_row: Size = 0,
  pub skipped_lines: Set<Size> = Set(),
  pub dialog: Dialog? = none,
  pub notice: Text = "",
}
  // The screens never show a report that's wrong or out of date.
  claim are_right_for(@reports, @stock, @catalog)
  // Every page has each of the supplier's attributes once, even after an undo.
  claim @catalog.fits(@stock)
  claim every version in @history { version.catalog.fits(@stock) }
  // The screens and a save have the catalog's names, even after an undo.
  claim @stock.names == @catalog.names
  // A proposal that's on the screen is for the catalog as it stands.
  claim if @gathering is some(proposal) { proposal.is_right_for(@stock, @catalog) }

pub fn App.new(take stock: Stock, take catalog: Catalog) -> App {
  proved require catalog.fits(stock)
  claim identical(result.catalog.value, old catalog) and result.stock.has_items_of(old stock)

  if stock.names != catalog.names { stock = renaming.with_names(stock, catalog.names) }
  start = Frozen.of(catalog)
  var app = App {
    search_texts: Frozen.of(search.item_texts(stock)),
    reports: reports_on(stock, start),
    stock: Frozen.of(stock),
    catalog: copy start,
    saved: start,
  }

  if app.catalog.pages.is_empty() {
    app.notice = "Find a product's items with /, mark them with a, and press n to make its page."
  }

  app
}

pub fn App.has_unsaved_changes(self) -> Bool { @saved != some(@catalog) }

fn App.flagged_count(self) -> Int { @reports.sum(report => report.flagged.size) }

pub fn App.note_saved(edit self) {
  @saved = @catalog
  flagged = @flagged_count()
  @notice = "Saved {@catalog.pages.size.with_noun("page", "pages")}."
  if flagged > 0 {
    @notice.add(" {flagged} flagged items are held back from sale.")
  }
}

// Marks don't outlive their list, so that a move never takes items from a page that's out of sight.
pub fn App.select_page(edit self, page: Size?) {
  if page == @page { return }
  @page = page
  @item_row = 0
  @marked.clear()
  @query.clear()
}

pub fn App.title_of(self, home: Size?) -> Str {
  if home is some(page) { @catalog.pages[page].title } else { "Not on a page" }
}

// Returns the selected page's items that have every word of the search. A word only matches the
// start of another, so that "tee" doesn't find steel.
pub fn App.listed_items(self) -> List<ItemId> {
  words = search.words(@query)
  @catalog.items_on(@page).filter(item => words.all(word => @search_texts[item].contains(word)))
}

pub fn App.toggle_mark(edit self) {
  item = @listed_items().get(@item_row) else return
  if not @marked.swap_remove(item) { @marked.add(item) }
  @item_row += 1
}

pub fn App.toggle_all_marks(edit self) {
  listed = Set.of(@listed_items())
  if @marked.has_all(listed) { @marked.remove_all(listed) } else { @marked.add_all(listed) }
}

// Returns the marked items, or if none is marked, the one under the cursor.
pub fn App.items_to_move(self) -> List<ItemId> {
  if not @marked.is_empty() { return @marked.keys().sorted() }
  if @listed_items().get(@item_row) is some(item) { [item] } else { [] }
}

pub fn App.ask_for_new_page(edit self) {
  items = @items_to_move()
  if items.is_empty() {
    @notice = "There's no item to move."
  } else {
    @dialog = :new_page(shared_name(@stock, items))
  }
}

pub fn App.ask_where_to_move(edit self) {
  if @items_to_move().is_empty() {
    @notice = "There's no item to move."
  } else {
    @dialog = :move(0)
  }
}

pub fn App.move_to_new_page(edit self, title: Str) {
  var catalog = @catalog.value
  home = catalog.add_page(Page(@stock, title))
  @move_within(catalog, home)
}

pub fn App.move_to(edit self, home: Size?) { @move_within(@catalog.value, home) }

fn App.move_within(edit self, take catalog: Catalog, home: Size?) {
  proved require catalog.fits(@stock)

  items = @items_to_move()
  catalog.move(items, home)
  @change_to(catalog)

  count = items.size.with_noun("item", "items")
  @notice = if home is none {
    "Took {count} off the page."
  } else {
    "Moved {count} to {@title_of(home)}."
  }

  if @listed_items().is_empty() { @query.clear() }
}

pub fn App.rename_page(edit self, page: Size, title: Str) {
  @edit_page(page, (edit changed) => changed.title = title)
}

pub fn App.remove_page(edit self, page: Size) {
  @notice = "Removed {@title_of(page)}, and kept its items. Press u to undo that."
  var catalog = @catalog.value
  catalog.remove_page(page)
  @change_to(catalog)
  @select_page(none)
}

// Moves the choice in this row up or down by a step, and returns the row that it's then in.
pub fn App.reorder_choice(edit self, page: Size, row: Size, step: Int) -> Size {
  varying = copy @reports[page].varying
  neighbor = varying.get(row + step) else return row
  @edit_page(page, (edit changed) => changed.swap(varying[row], neighbor))
  row + step
}

pub fn App.toggle_choice(edit self, page: Size, attribute: Str) {
  // allow(slow-guard): it looks once through one page's attributes.
  @edit_page(page, (edit changed) => changed.toggle(attribute))
}

// The offer keeps every item of this page, and truly has fewer missing combinations.
spec fn App.can_trust(self, page: Size, offer: SplitOffer) -> Bool {
  report = @reports.get(page) else return false
  own_page = @catalog.pages.get(page) else return false
  offer.divides(@stock, report.items, own_page.asked())
    and offer.missing.value() < report.coverage.missing.value()
}

pub fn App.offer_split(edit self, page: Size) {
  claim if (old @reports)[page].coverage.is_mostly_holes {
    @dialog is some(:split(offered, offer)) and offered == page and @can_trust(page, offer)
  } else {
    identical(@dialog, old @dialog)
  }

  if split_offer.for_page(@stock, @catalog, page, @reports[page]) is some(offer) {
    @dialog = :split(page, Frozen.of(offer))
  } else {
    @notice = "Only a page that's mostly holes is worth splitting."
  }
}

pub fn App.accept_split(edit self, page: Size, offer: SplitOffer) {
  // Each new page has the items and the holes that were promised, so there are fewer in all.
  claim if (old self).can_trust(page, offer) {
    offer.came_true(@reports[page..page + offer.parts.size])
      and missing_on(@reports[page..page + offer.parts.size])
        < (old @reports)[page].coverage.missing.value()
  }

  spec before = self
  @notice = "Split {@title_of(page)} into {offer.parts.size} pages."
  var catalog = @catalog.value
  catalog.split_page(page, offer.parts)
  @change_to(catalog)
  @screen = :sorting
  prove if before.can_trust(page, offer) {
    offer.came_true(@reports[page..page + offer.parts.size])
      and missing_on(@reports[page..page + offer.parts.size]) == offer.missing.value()
  } by {
    split_offer.split_comes_true(
      offer,
      @stock,
      before.catalog,
      page,
      before.reports[page].items,
      @catalog,
      @reports[page..page + offer.parts.size],
    )
  }
}

// Proposes pages for the marked items that are on none, or if there are no such, for all that are.
pub fn App.propose_gathering(edit self) {
  left = @catalog.items_on(none)
  if left.is_empty() {
    @notice = "There's nothing to gather, since every item is on a page."
    return
  }

  marked = left.filter(item => @marked.has(item))
  incoming = if marked.is_empty() { left } else { marked }
  @gathering = Frozen.of(Gathering(@stock, @catalog, incoming, @settings))
  @line_row = 0
  @skipped_lines.clear()
}

pub fn App.group_by(edit self, attribute: Text?) {
  if attribute == @settings.by { return }
  @settings.by = attribute
  @propose_gathering()
}

pub fn App.toggle_setting(edit self, attribute: Str) {
  if not @settings.switched_off.swap_remove(attribute) { @settings.switched_off.add(attribute) }
  @propose_gathering()
}

pub fn App.toggle_skip(edit self) {
  if not @skipped_lines.swap_remove(@line_row) { @skipped_lines.add(@line_row) }
}

pub fn App.accept_gathering(edit self) {
  // No item that's on a page moves, and none is taken off sale.
  claim every item, home in (old @catalog).homes {
    if home is not none { @catalog.homes[item] == home }
  }

  claim all_stay_on_sale(old @reports, @reports)

  // Each page keeps its title, its order and its switches.
  claim every at, page in (old @catalog).pages { identical(@catalog.pages[at], page) }

  // What the worker accepts is what she gets.
  claim if old @gathering is some(proposal) {
    proposal.came_true(old @skipped_lines, @catalog, @reports)
      and proposal.accounts_for(old @catalog, @catalog)
  }

  spec before = self
  proposal = @gathering.take() else return
  count = proposal.placed_count(@skipped_lines)
  @notice = "Gathered {count.with_noun("item", "items")}."
  @change_to(proposal.accepted(@stock, @catalog, @skipped_lines))
  proof gathering.adding_keeps_items_on_sale(
    @stock, before.catalog, before.reports, @catalog, @reports,
  )
  proof gathering.gathering_comes_true(
    proposal, @stock, before.catalog, before.skipped_lines, @catalog, @reports,
  )
  if @listed_items().is_empty() { @query.clear() }
}

pub fn App.cancel_gathering(edit self) { @gathering = none }

pub fn App.show_preview(edit self, page: Size, take picks: List<Text> = []) {
  @select_page(page)
  @screen = :preview(page, picks)
  @option_row = 0
}

// Takes back the last pick, and leaves the cursor on it.
pub fn App.unpick(edit self, page: Size, take picks: List<Text>) {
  last = picks.pop() else return
  row = @reports[page].survey.choices[picks.size].options.find(last)
    else panic("a pick is an option")
  @show_preview(page, picks)
  @option_row = row
}

pub fn App.ask_which_option(edit self, page: Size) {
  options = renaming.other_options(@stock, @reports[page])
  if options.is_empty() {
    @notice = "This page has no other option to rename."
  } else {
    @dialog = :other_options(Frozen.of(options), 0)
  }
}

pub fn App.ask_for_option_name(edit self, attribute: Str, option: Str) {
  if option.is_empty() {
    @notice = "A blank option can't be renamed."
  } else {
    @dialog = :rename_option(attribute, option, option)
  }
}

// Renames the option that shoppers see as `present`, on every page.
pub fn App.rename_option(edit self, attribute: Str, present: Str, typed: Str) {
  // No item moves, no page changes, and each item keeps all that the supplier says of it.
  claim @catalog.homes == (old @catalog).homes and identical(@catalog.pages, (old @catalog).pages)
  claim @stock.has_items_of(old @stock)

  // Every item that had the option now has the name.
  claim if not present.is_empty() and name_from(typed) is some(name) {
    has_renamed(@stock, old @stock, attribute, present, name)
  }

  @dialog = none
  if name_from(typed) == present { return }

  (was, flagged_before) = (copy @stock, @flagged_count())
  var catalog = @catalog.value
  catalog.names = renaming.names_after(@stock, attribute, present, typed)
  spec renamed = catalog.names
  @change_to(catalog)
  prove if not present.is_empty() and name_from(typed) is some(name) {
    has_renamed(@stock, was, attribute, present, name)
  } by {
    if name_from(typed) is some(name) {
      renaming.name_is_shown(@stock, was, renamed, attribute, present, name)
    }
  }

  @follow_option(was, attribute, present)

  if not renaming.has_joined_another(was, @stock, attribute, present) { return }

  @notice = "Another {attribute} has that name, so the two are now one option."
  newly_flagged = @flagged_count() - flagged_before
  if newly_flagged > 0 {
    @notice.add(" That flags {newly_flagged.with_noun("more item", "more items")}.")
  }
}

// Keeps the preview's cursor on an option, whose name has changed and perhaps its place.
fn App.follow_option(edit self, was: Stock, attribute: Str, option: Str) {
  :preview(page, picks) = @screen else return
  report = @reports[page]
  choice = report.survey.choices.get(picks.size) else return
  item = report.items.first_where(item => was.items[item].value(attribute) == option) else return
  @option_row = if choice.attribute == attribute {
    choice.options.find(@stock.items[item].value(attribute)) else panic("it's on the page")
  } else {
    0
  }
}

// A change of names can take away an option that the preview has picked, flag all behind it, or put
// another choice before it.
fn App.drop_closed_picks(edit self, before: [Frozen<Report>]) {
  while @screen is :preview(page, picks)
      and not picks.is_empty()
      and not shop.picks_still_hold(picks, before[page].survey, @reports[page].survey) {
    @show_preview(page, copy picks[..picks.size - 1])
  }
}

pub fn App.is_last_change_a_name(self) -> Bool {
  @history.last() is some(version) and version.catalog.names != @catalog.names
}

pub fn App.undo(edit self) {
  claim if (old @history).last() is some(version) {
    identical(@catalog, version.catalog)
      and identical(@history, (old @history)[..@history.size])
      and @history.size == old @history.size - 1
  } else {
    identical(@catalog, old @catalog)
  }

  version = @history.pop() else {
    @notice = "There's nothing to undo."
    return
  }

  if version.page != @page { @screen = :sorting }
  @show_catalog(version.catalog)
  @select_page(version.page)
  @notice = "Undid the last change."
}

fn App.edit_page(edit self, page: Size, change: fn(edit Page)) {
  var catalog = @catalog.value, changed = @catalog.pages[page]
  change(edit changed)
  catalog.set_page(page, changed)
  @change_to(catalog)
}

// Every change to the catalog comes through here, so that it can be undone.
fn App.change_to(edit self, take catalog: Catalog) {
  proved require catalog.fits(@stock)
  claim identical(@catalog.value, old catalog)
  claim @stock.has_items_of(old @stock)
  claim if (old catalog).names == (old @stock).names { identical(@stock, old @stock) }
  claim if old catalog == old @catalog.value {
    identical(@history, old @history)
  } else {
    identical(@history, old @history + [Version { catalog: old @catalog, page: old @page }])
  }

  if catalog != @catalog.value { @history.push(Version { catalog: @catalog, page: @page }) }
  @show_catalog(Frozen.of(catalog))
}

fn App.show_catalog(edit self, take catalog: Frozen<Catalog>) {
  proved require catalog.fits(@stock)

  @gathering = none
  if @stock.names != catalog.names {
    @stock = Frozen.of(renaming.with_names(@stock, catalog.names))
    @search_texts = Frozen.of(search.item_texts(@stock))
  }

  before = replace(edit @reports, reports_on(@stock, catalog))
  @catalog = catalog
  @marked.clear()
  @dialog = none
  @drop_closed_picks(before)
}
