import ./catalog { Page }
import ./samples { sample_file, stock_from_csv, stock_from_table }

fn gather_all(stock: Stock, catalog: Catalog, settings: Settings = Settings {}) -> Gathering {
  Gathering(stock, catalog, catalog.items_on(none), settings)
}

fn gather_new(stock: Stock, settings: Settings = Settings {}) -> Gathering {
  gather_all(stock, Catalog.new(stock.items.size), settings)
}

fn skus(stock: Stock, items: [ItemId]) -> Text { items.map(id => stock.items[id].sku).join(" ") }

fn Gathering.gains(self, stock: Stock) -> List<Text> {
  @lines.map(line => "{@title_of(line)}: {skus(stock, line.gained)}")
}

// Gives each line's title, and how many items it gains, misses and flags.
fn Gathering.counts(self) -> List<Text> {
  @lines.map(line => {
    (missing, flagged) = (line.report.coverage.missing.decimal(), line.report.flagged.size)
    "{@title_of(line)} {line.gained.size} {missing} {flagged}"
  })
}

test "the sample is gathered into 13 pages, any of which can be skipped" {
  stock = stock_from_csv(sample_file)
  found = gather_new(stock)
  counts = found.counts()
  expect counts[..3] == ["Everyday Tee 78 6 0", "Oxford Shirt 19 2 2", "Resort Shirt 21 99 0"]
  expect counts[12..] == ["Crepe Pan 1 0 0"] and found.blank == []

  catalog = found.accepted(Catalog.new(400), Set.of([Size(2)]))
  expect catalog.pages.size == 12 and catalog.items_on(none) == found.lines[2].gained
  expect catalog.items_on(2) == found.lines[3].gained
}

test "each short name gets a page, in the supplier's order" {
  stock = stock_from_csv("""
    sku,name,color,size
    A1,Tee - Navy / M,Navy,M
    A2,"TEE (Red, S)",Red,S
    A3,Tee-Navy Blue-X-Large,Navy Blue,X-Large
    B1,Tee (Kids) - Navy,Navy,S
    C1,Frying Pan 24cm,Black,24 cm
    C2,Frying Pan 28 cm Black,Black,28 cm
    D1,Navy Tee,Navy,L
    E1,Socks,Red,S
    F1,Red,Red,M
    G1,,Red,L
    """)
  found = gather_new(stock)
  expect found.gains(stock) == [
    "Tee: A1 A2 A3", "Tee (Kids): B1", "Frying Pan: C1 C2", "Navy Tee: D1", "Socks: E1", "Red: F1",
  ]
  expect found.counts()[0] == "Tee 3 6 0" and skus(stock, found.blank) == "G1"
}

test "grouping by an attribute gives other pages than grouping by name" {
  stock = stock_from_csv("""
    sku,name,style,size
    J1,Jacket - S,ST-1,S
    J2,Rain Jacket - M,st-1,M
    J3,Jacket - S,ST-2,S
    J4,,ST-3,S
    J5,Jacket - L,,L
    """)
  by_style = gather_new(stock, Settings { by: "style" })
  expect by_style.gains(stock) == ["Jacket: J1 J2", "Jacket: J3", "ST-3: J4"]
  expect skus(stock, by_style.blank) == "J5"

  by_name = gather_new(stock)
  expect by_name.gains(stock) == ["Jacket: J1 J3 J5", "Rain Jacket: J2"]
  expect skus(stock, by_name.blank) == "J4"
}

// Makes a page of each list of items, with these attributes switched off.
fn catalog_of(stock: Stock, pages: [List<ItemId>], switched_off: [Text] = []) -> Catalog {
  var catalog = Catalog.new(stock.items.size)
  for at, items in pages {
    catalog.move(items, catalog.add_page(Page.restored(stock, "Page {at}", [], switched_off)))
  }

  catalog
}

test "an item that matches one on its page is left out, and two that match each other are flagged" {
  stock = stock_from_csv("""
    sku,name,color,size,barcode
    T1,Tee,Red,S,1
    T2,Tee,Red,M,2
    T3,Tee,Red,S,3
    T4,Tee,Red,L,4
    T5,Tee,Red,L,5
    T6,Tee,Blue,S,6
    """)
  before = catalog_of(stock, [[0, 1]], ["barcode"])
  found = gather_all(stock, before)
  expect found.repeats == [Repeat { page: 0, items: [2], matched: [0] }]
  expect found.gains(stock) == ["Page 0: T4 T5 T6"] and found.counts() == ["Page 0 3 2 2"]

  after = found.accepted(before, Set())
  expect after.pages == before.pages and skus(stock, Report(stock, after, 0).flagged) == "T4 T5"
}

test "an item joins the first page of its product where the fewest of its options are new" {
  stock = stock_from_table(
    "name,color,size Pan,Red,L Tee,Blue,S Tee,Red,M Tee,Red,L Tee,Blue,M Tee,Tan,XL"
  )
  found = gather_all(stock, catalog_of(stock, [[0], [1], [2]]))
  expect found.gains(stock) == ["Page 1: 5 6", "Page 2: 4"]
}

test "a page is judged by the items that it had, and not by its title or by those that it gains" {
  stock = stock_from_table("name,color,size Tee,Blue,S Tee,Red,M Tee,Red,L Tee,Tan,L Page0,Red,M")
  found = gather_all(stock, catalog_of(stock, [[0], [1]]))
  expect found.gains(stock) == ["Page 0: 4", "Page 1: 3", "Page0: 5"]
}
