// A store worker for the screens' tests, who types into the view with no terminal.
import extra/term_ui as ui
import extra/tui { Frame }
import /src/app { App }
import /src/catalog { Catalog }
import /src/samples { one_page, stock_from_csv }
import /src/saved
import /src/stock { Stock }
import /src/view

pub const down = "\x1b[B"
pub const home_key = "\x1b[H"
pub const end_key = "\x1b[F"
pub const page_down = "\x1b[6~"
pub const right = "\x1b[C"
pub const left = "\x1b[D"
pub const escape = "\x1b"

// The keys that list a page's items, or with none, those that aren't on a page.
pub fn select(page: Size?) -> Text {
  "{left}{home_key}{down.repeat(if page is some(at) { at + 1 } else { 0 })}{right}"
}

pub const tees_and_pans = """
  sku,name,price,color,size,material
  T-1,Tee Red S,9.00,Red,S,Cotton
  T-2,Tee Red M,9.00,Red,M,Cotton
  T-3,Tee Blue M,9.50,Blue,M,Cotton
  P-1,Pan,30.00,,24 cm,Steel
  P-2,Pan,35.00,,28 cm,Steel
  P-3,Pan,36.00,,28 cm,Steel
  """

// These keys make a page of the three tees, and one of the three pans.
pub const group_tees = "/tee\ran\r"
pub const group_pans = "/pan\ran\r"

// The terminal is 80 by 24, unless the test itself calls `resized`.
pub data Worker { app: App, session: ui.Session }

// Opens a supplier's file, with nothing on a page.
pub fn Worker.new(file: Str) -> Worker {
  stock = stock_from_csv(file)
  Worker.with_catalog(stock, Catalog.new(stock.items.size))
}

// Opens a supplier's file with all of its items on one page, and lists them.
pub fn Worker.with_one_page(file: Str) -> Worker {
  stock = stock_from_csv(file)
  Worker.with_catalog(stock, one_page(stock, "All")).after(select(0))
}

pub fn Worker.with_catalog(take stock: Stock, take catalog: Catalog) -> Worker {
  var worker = Worker { app: App.new(stock, catalog), session: ui.Session.new((80, 24)) }
  _ = worker.render()
  worker
}

pub fn Worker.resized(take self, columns: Int, rows: Int) -> Worker {
  @session.resize((columns, rows))
  _ = @render()
  self
}

pub fn Worker.after(take self, keys: Str) -> Worker {
  _ = @press(keys)
  self
}

// Saves the catalog, and opens it again with this supplier's file.
pub fn Worker.reopen_with(edit self, file: Str) {
  stock = stock_from_csv(file)
  self = Worker.with_catalog(stock, saved.decode(stock, @saved_text()).catalog)
}

pub fn Worker.render(edit self) -> Frame {
  @session.render((edit provider) => with ui.View = edit provider { view.show(edit @app) })
}

// Types the keys, and returns the text on the screen.
pub fn Worker.press(edit self, keys: Str) -> Text {
  @session.send_keys(keys, uses_alt: false)
  @render().text()
}

// Types the keys, and returns the screen's words with one space between them.
pub fn Worker.words(edit self, keys: Str = "") -> Text { @press(keys).words().list().join(" ") }

// Presses one of the keys that work now, or clicks.
pub fn Worker.do_any(edit self, choice: u8) {
  events = @session.active_events()
  @session.send_event(events[choice % events.size])
  _ = @render()
}

// Returns the lines of the panel on the right, each with the border at its end.
pub fn Worker.right_panel(edit self) -> List<Text> {
  @press("").lines().filter_map(line => copy try line.split_text("││").list()[1..].last())
}

// The columns inside the panel on the right.
pub fn Worker.panel_width(edit self) -> Int {
  top = @press("").lines()[1].cut_text("╮").1 else panic("there are two panels")
  top.char_count() - 2
}

pub fn Worker.listed_keys(edit self) -> Text { "  " + @press("").lines().last_items(2).join("  ") }

// Returns what's on the screen, and all that the keys at the bottom bring up in the way of details.
pub fn Worker.read_all(edit self, key: Str = "i") -> Text {
  var seen = @press("")
  if not @listed_keys().contains("  {key} ") { return seen }

  var screen = @press(key)
  expect @listed_keys().contains("pagedown")
  while not seen.ends_with(screen) {
    seen.add(screen)
    screen = @press(page_down)
  }

  _ = @press(escape)
  seen
}

// Reads the options that the preview offers, from the screen.
pub fn Worker.options(edit self) -> List<Text> {
  @right_panel().filter_map(row => {
    name = row.trim_prefix("✗").trim_prefix("!").trim().cut_text("  ").0
    if name == "│" { none } else { copy name }
  })
}

// Returns the SKUs that a search lists, and then ends the search.
pub fn Worker.find(edit self, query: Str) -> List<Text> {
  _ = @press("/{query}")
  skus = @app.listed_items().map(item => copy @app.stock.items[item].sku)
  _ = @press(escape)
  skus
}

// Returns each page's title and SKUs.
pub fn Worker.pages(self) -> List<Text> {
  List.filled_by(@app.catalog.pages.size, page => {
    skus = @app.catalog.items_on(page).map(item => @app.stock.items[item].sku)
    "{@app.title_of(page)}: {skus.join(" ")}"
  })
}

pub fn Worker.saved_text(self) -> Text { saved.encode(@app.stock, @app.catalog) }
