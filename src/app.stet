// The state of the interface. Each part has one kind of thing that the worker can do to it, and
// none uses a port.
part app/moving, app/pages, app/splitting, app/gathering, app/shopping, app/renaming, app/history

import ./catalog { Catalog, Page }
import ./gathering { Gathering, all_stay_on_sale }
import ./names { name_from }
import ./product { Settings }
import ./renaming { has_renamed }
import ./report { Report, are_right_for, reports_on }
import ./search
import ./shop
import ./split_offer { SplitOffer, missing_on }
import ./stock { ItemId, Stock }
import ./title { shared_name }

pub type Dialog =
  | page_title(page: Size?, title: Text)  // With no page, it's for a new one.
  | other_options(options: Frozen<List<(Text, Text)>>, row: Size)
  | rename_option(attribute: Text, option: Text, name: Text)
  | move(row: Size)
  | split(page: Size, offer: Frozen<SplitOffer>)
  | group_by(row: Size)
  | switch_attributes(row: Size)
  | details(title: Text, lines: Frozen<List<Text>>)
  | lost_items(skus: List<Text>)
  | unsaved_changes
  | changed_elsewhere(then_quits: Bool)

// The view only asks for a save, and main carries it out.
pub data SaveRequest { then_quits: Bool = false, overwrites_others: Bool = false }

// Each screen holds what ends with it, such as the row that its cursor is on. A screen's `page` is
// also the selected one.
pub type Screen =
  | sorting
  | proposal(gathering: Frozen<Gathering>, row: Size, skipped_lines: Set<Size>)
  | choices(page: Size, row: Size, cursor: GridCursor)
  | preview(page: Size, row: Size, picks: List<Text>)

pub data GridCursor { row: Size = 0, first_column: Size = 0 }

// What undo goes back to.
pub data Version { catalog: Frozen<Catalog>, page: Size? }

// The state is copied at each key, so its large parts are frozen.
pub type App {
  // Its options go by the catalog's names.
  pub readonly stock: Frozen<Stock>,
  pub readonly search_texts: Frozen<List<Text>>,
  pub readonly catalog: Frozen<Catalog>,
  // A report on each page of the catalog, kept because drawing needs them many times for each key.
  pub readonly reports: List<Frozen<Report>>,
  // The catalog that the file holds, or none if the file may be out of date.
  pub saved: Frozen<Catalog>?,
  pub save_request: SaveRequest? = none,
  pub readonly history: List<Version> = [],
  pub readonly screen: Screen = :sorting,
  // These outlast a proposal, so that the next one is made in the same way.
  pub readonly settings: Settings = Settings {},
  // The list of items keeps its place while another screen is shown. It has this page's items, or
  // with none, those that aren't on a page.
  pub page: Size? = none,
  pub item_row: Size = 0,
  pub marked: Set<ItemId> = Set(),
  pub query: Text = "",
  pub is_searching: Bool = false,
  pub dialog: Dialog? = none,
  pub notice: Text = "",
}
  // The screens never show a report that's wrong or out of date.
  claim are_right_for(@reports, @stock, @catalog)
  // Every page has each of the supplier's attributes once, even after an undo.
  claim @catalog.fits(@stock)
  claim every version in @history { version.catalog.fits(@stock) }
  // The screens and a save have the catalog's names, even after an undo.
  claim @stock.names == @catalog.names
  // A proposal that's on the screen is for the catalog as it stands.
  claim if @screen is :proposal(proposal, _, _) { proposal.is_right_for(@stock, @catalog) }

pub fn App.new(take stock: Stock, take catalog: Catalog) -> App {
  proved require catalog.fits(stock)
  claim identical(result.catalog.value, old catalog) and result.stock.has_items_of(old stock)

  if stock.names != catalog.names { stock = renaming.with_names(stock, catalog.names) }
  start = Frozen.of(catalog)
  var app = App {
    search_texts: Frozen.of(search.item_texts(stock)),
    reports: reports_on(stock, start),
    stock: Frozen.of(stock),
    catalog: copy start,
    saved: start,
  }

  if app.catalog.pages.is_empty() {
    app.notice = "Find a product's items with /, mark them with a, and press n to make its page."
  }

  app
}

pub fn App.has_unsaved_changes(self) -> Bool { @saved != some(@catalog) }

fn App.flagged_count(self) -> Int { @reports.sum(report => report.flagged.size) }

pub fn App.note_saved(edit self) {
  @saved = @catalog
  flagged = @flagged_count()
  @notice = "Saved {@catalog.pages.size.with_noun("page", "pages")}."
  if flagged > 0 {
    @notice.add(" {flagged} flagged items are held back from sale.")
  }
}

pub fn App.show_sorting(edit self) { @screen = :sorting }

pub fn App.show_choices(edit self, page: Size, row: Size = 0, cursor: GridCursor = GridCursor {}) {
  @screen = :choices(page, row, cursor)
}

// Moves the cursor of the screen that's shown.
pub fn App.select_row(edit self, selected: Size) {
  match edit @screen {
    :sorting => @item_row = selected
    :proposal(_, row, _) | :choices(_, row, _) | :preview(_, row, _) => row = selected
  }
}

// Marks don't outlive their list, so that a move never takes items from a page that's out of sight.
pub fn App.select_page(edit self, page: Size?) {
  if page == @page { return }
  @page = page
  @item_row = 0
  @marked.clear()
  @query.clear()
}

pub fn App.title_of(self, home: Size?) -> Str {
  if home is some(page) { @catalog.pages[page].title } else { "Not on a page" }
}
