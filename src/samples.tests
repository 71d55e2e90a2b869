// Small stocks for tests. With so few values, generated items often clash and often leave holes.
import random
import ./catalog { Catalog, Page }
import ./stock { Stock }
import ./supplier_file
import ./survey { Survey }

pub type Value = red | green | blue | blank
pub type Row = (Value, Value, Value)

pub const attributes: List<Text> = ["body", "trim", "logo"]

pub fn Value.option(self) -> Text {
  if self is :blank { "" } else { @name }
}

pub fn stock_of(rows: [Row]) -> Stock {
  var text = "sku,{attributes.join(",")}\n"
  for index, (body, trim, logo) in rows {
    text.add("S-{index},{body.option()},{trim.option()},{logo.option()}\n")
  }

  stock_from_csv(text)
}

// The 400 shirts and pans.
pub const sample_file: Str = embed "../examples/supplier.csv"

pub fn stock_from_csv(file: Str) -> Stock {
  supplier_file.parse(file) catch _ { panic("the file is valid") }
}

// Surveys a page that has the whole stock.
pub fn survey_all(stock: Stock) -> Survey {
  Survey(stock, List.filled_by(stock.items.size, item => Size(item)), stock.attributes)
}

// Takes a header and rows that have no SKUs, with a space between rows.
pub fn stock_from_table(table: Str) -> Stock {
  var text = ""
  for index, row in table.words().list() {
    text.add(if index == 0 { "sku,{row}\n" } else { "{index},{row}\n" })
  }

  stock_from_csv(text)
}

pub fn survey_table(table: Str) -> Survey { survey_all(stock_from_table(table)) }

// Makes a catalog of one page, which has the whole stock.
pub fn one_page(stock: Stock, title: Str) -> Catalog {
  var catalog = Catalog.new(stock.items.size)
  page = catalog.add_page(Page(stock, title))
  catalog.move(catalog.items_on(none), page)
  catalog
}

// The position of a page, or of an attribute.
pub type Place = Int where 0 <= it <= 2
pub data Setup { title: Text, swaps: List<(Place, Place)>, switched_off: Place? }

// Three pages, each with its own order and switches, and the page that each row is on.
pub data Shop { setups: [Setup; 3], placed: List<(Row, Place?)> }

pub fn Shop.stock(self) -> Stock { stock_of(@placed.map(entry => entry.0)) }

pub fn Shop.catalog(self) -> Catalog {
  stock = @stock()
  var catalog = Catalog.new(@placed.size)
  for setup in @setups {
    var page = Page(stock, setup.title)
    for (first, second) in setup.swaps { page.swap(attributes[first], attributes[second]) }
    if setup.switched_off is some(at) { page.toggle(attributes[at]) }
    _ = catalog.add_page(page)
  }

  for item, (_, place) in @placed { catalog.move([item], place) }
  catalog
}

// Generated shops are often nearly empty, so this one has 48 items, which are scattered by the
// seed.
pub fn Shop.crowded(seed: u64) -> Shop {
  var rng = random.new(seed)
  placed = List.filled_by(48, _ => {
    row = (Value.all[rng.below(4)], Value.all[rng.below(4)], Value.all[rng.below(4)])
    (row, Place.of(rng.below(4)))
  })

  setups = [
    Setup { title: "Plain", swaps: [], switched_off: none },
    Setup { title: "Reordered", swaps: [(0, 2)], switched_off: none },
    Setup { title: "Simpler", swaps: [(0, 1)], switched_off: 1 },
  ]
  Shop { setups, placed }
}

pub fn pans_with(lids: [Text]) -> Text {
  rows = List.filled_by(lids.size, at => "P-{at},Pan,{lids[at]}\n")
  "sku,name,lid\n{rows.join("")}"
}

// No character is in two places, so it's plain whether each one was shown, however the text wraps.
pub fn distinct_text(first: Int, length: Int) -> Text {
  var text = ""
  for code in first..first + length { text.push_char(Char.of(u32(code)) else panic("it's valid")) }
  text
}

// Where runs of letters begin that are one column wide, and two.
pub const narrow = 0x1401
pub const wide = 0x4e00

// How many items a combination has.
pub table Crowd | count: Int {
  missing       | 0
  single        | 1
  pair          | 2
  crowd         | 30
}

pub fn skus_in(color: Int, size: Int, crowd: Crowd) -> List<Text> {
  List.filled_by(crowd.count, at => "NORTHWIND-OXFORD-C{color}-S{size}-{at}-2027")
}
