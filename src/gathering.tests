import random
import ./catalog { Page }
import ./samples { Place, Row, Value, attributes, sample_file, stock_from_csv, stock_from_table }

fn gather_all(stock: Stock, catalog: Catalog, settings: Settings = Settings {}) -> Gathering {
  Gathering(stock, catalog, catalog.items_on(none), settings)
}

fn gather_new(stock: Stock, settings: Settings = Settings {}) -> Gathering {
  gather_all(stock, Catalog.new(stock.items.size), settings)
}

fn skus(stock: Stock, items: [ItemId]) -> Text { items.map(id => stock.items[id].sku).join(" ") }

fn Gathering.gains(self, stock: Stock) -> List<Text> {
  @lines.map(line => "{@title_of(line)}: {skus(stock, line.gained)}")
}

// Gives each line's title, and how many items it gains, misses and flags.
fn Gathering.counts(self) -> List<Text> {
  @lines.map(line => {
    (missing, flagged) = (line.report.coverage.missing.decimal(), line.report.flagged.size)
    "{@title_of(line)} {line.gained.size} {missing} {flagged}"
  })
}

test "the sample is gathered into 13 pages, any of which can be skipped" {
  stock = stock_from_csv(sample_file)
  found = gather_new(stock)
  counts = found.counts()
  expect counts[..3] == ["Everyday Tee 78 6 0", "Oxford Shirt 19 2 2", "Resort Shirt 21 99 0"]
  expect counts[12..] == ["Crepe Pan 1 0 0"] and found.blank == []

  catalog = found.accepted(stock, Catalog.new(400), Set.of([Size(2)]))
  expect catalog.pages.size == 12 and catalog.items_on(none) == found.lines[2].gained
  expect catalog.items_on(2) == found.lines[3].gained
}

test "each short name gets a page, in the supplier's order" {
  stock = stock_from_csv("""
    sku,name,color,size
    A1,Tee - Navy / M,Navy,M
    A2,"TEE (Red, S)",Red,S
    A3,Tee-Navy Blue-X-Large,Navy Blue,X-Large
    B1,Tee (Kids) - Navy,Navy,S
    C1,Frying Pan 24cm,Black,24 cm
    C2,Frying Pan 28 cm Black,Black,28 cm
    D1,Navy Tee,Navy,L
    E1,Socks,Red,S
    F1,Red,Red,M
    G1,,Red,L
    """)
  found = gather_new(stock)
  expect found.gains(stock) == [
    "Tee: A1 A2 A3", "Tee (Kids): B1", "Frying Pan: C1 C2", "Navy Tee: D1", "Socks: E1", "Red: F1",
  ]
  expect found.counts()[0] == "Tee 3 6 0" and skus(stock, found.blank) == "G1"
}

test "a name that ends in its own option keeps it, unless two attributes have that option" {
  stock = stock_from_csv("""
    sku,name,color,waist,length
    B1,Big Red - Red,Red,,
    B2,Big Red - Blue,Blue,,
    J1,Jeans - 32 / 32,Blue,32,32
    """)
  expect gather_new(stock).gains(stock) == ["Big Red: B1 B2", "Jeans: J1"]
}

test "grouping by an attribute gives other pages than grouping by name" {
  stock = stock_from_csv("""
    sku,name,style,size
    J1,Jacket - S,ST-1,S
    J2,Rain Jacket - M,st-1,M
    J3,Jacket - S,ST-2,S
    J4,,ST-3,S
    J5,Jacket - L,,L
    """)
  by_style = gather_new(stock, Settings { by: "style" })
  expect by_style.gains(stock) == ["Jacket: J1 J2", "Jacket: J3", "ST-3: J4"]
  expect skus(stock, by_style.blank) == "J5"

  by_name = gather_new(stock)
  expect by_name.gains(stock) == ["Jacket: J1 J3 J5", "Rain Jacket: J2"]
  expect skus(stock, by_name.blank) == "J4"
}

// Makes a page of each list of items, with these attributes switched off.
fn catalog_of(stock: Stock, pages: [List<ItemId>], switched_off: [Text] = []) -> Catalog {
  var catalog = Catalog.new(stock.items.size)
  for at, items in pages {
    catalog.move(items, catalog.add_page(Page.arranged(stock, "Page {at}", [], switched_off)))
  }

  catalog
}

test "an item that matches one on its page is left out, and two that match each other are flagged" {
  stock = stock_from_csv("""
    sku,name,color,size,barcode
    T1,Tee,Red,S,1
    T2,Tee,Red,M,2
    T3,Tee,Red,S,3
    T4,Tee,Red,L,4
    T5,Tee,Red,L,5
    T6,Tee,Blue,S,6
    """)
  before = catalog_of(stock, [[0, 1]], ["barcode"])
  found = gather_all(stock, before)
  expect found.repeats == [Repeat { page: 0, items: [2], matched: [0] }]
  expect found.gains(stock) == ["Page 0: T4 T5 T6"] and found.counts() == ["Page 0 3 2 2"]

  after = found.accepted(stock, before, Set())
  expect after.pages == before.pages and skus(stock, Report(stock, after, 0).flagged) == "T4 T5"
}

test "an item joins the first page of its product where the fewest of its options are new" {
  stock = stock_from_table(
    "name,color,size Pan,Red,L Tee,Blue,S Tee,Red,M Tee,Red,L Tee,Blue,M Tee,Tan,XL"
  )
  found = gather_all(stock, catalog_of(stock, [[0], [1], [2]]))
  expect found.gains(stock) == ["Page 1: 5 6", "Page 2: 4"]
}

test "an item that matches one on any page of its product is left out" {
  stock = stock_from_csv("""
    sku,name,color,size
    T1,Tee,Red,S
    T2,Tee,Blue,M
    T3,Tee,Red,M
    T4,Tee,Red,M
    T5,Tee,Blue,S
    """)
  found = gather_all(stock, catalog_of(stock, [[0, 1], [2]]))
  expect found.repeats == [Repeat { page: 1, items: [3], matched: [2] }]
  expect found.gains(stock) == ["Page 0: T5"]
}

test "a match goes by the attributes that its own page has on, and only on the product's pages" {
  stock = stock_from_table(
    "name,color,size Pan,Blue,S Tee,Red,S Tee,Blue,M Tee,Red,L Tee,Red,M Tee,Blue,S"
  )
  var catalog = catalog_of(stock, [[0], [1, 2]])
  catalog.move([3], catalog.add_page(Page.arranged(stock, "Any size", [], ["size"])))
  found = gather_all(stock, catalog)
  expect found.repeats == [Repeat { page: 2, items: [4], matched: [3] }]
  expect found.gains(stock) == ["Page 1: 6"]
}

test "a page is judged by the items that it had, and not by its title or by those that it gains" {
  stock = stock_from_table("name,color,size Tee,Blue,S Tee,Red,M Tee,Red,L Tee,Tan,L Page0,Red,M")
  found = gather_all(stock, catalog_of(stock, [[0], [1]]))
  expect found.gains(stock) == ["Page 0: 4", "Page 1: 3", "Page0: 5"]
}

// The rest compares gathering with a slow model of the rules in README.md and NOTES.md.
table Name | base: Str | product: Str {
  tee      | "Tee"     | "tee"
  loud_tee | "TEE"     | "tee"
  pan      | "Pan"     | "pan"
  cap      | "Cap"     | "cap"
  unnamed  | ""        | ""
}

// A name may end in the item's own body color.
data Entry { name: Name, names_body: Bool, row: Row, home: Place?, is_incoming: Bool }

// Three pages, each with the attributes that it has off, and the settings.
data Delivery { entries: List<Entry>, pages: [Set<Place>; 3], by: Place?, off: Set<Place> }

fn Entry.option(self, at: Place) -> Text { [@row.0, @row.1, @row.2][at].option() }

fn Entry.ending(self) -> Text {
  if @names_body and @name != :unnamed and @row.0 != :blank { " - {@option(0)}" } else { "" }
}

fn Delivery.kept_ending(self, entry: Entry) -> Text {
  is_dropped = places_on(@off).any(at => entry.option(at) == entry.option(0))
  if is_dropped { "" } else { entry.ending() }
}

fn Delivery.product(self, entry: Entry) -> Text {
  if @by is some(at) { entry.option(at) } else { entry.name.product + @kept_ending(entry) }
}

fn Delivery.title(self, entry: Entry) -> Text {
  if entry.name == :unnamed { @product(entry) } else { entry.name.base + @kept_ending(entry) }
}

fn Delivery.items_on(self, page: Size) -> List<ItemId> {
  List.filled_by(@entries.size, id => Size(id)).filter(id => @entries[id].home == Place.of(page))
}

fn places_on(off: Set<Place>) -> List<Place> { [Place(0), 1, 2].filter(at => not off.has(at)) }

fn Delivery.agree(self, a: ItemId, b: ItemId, on: [Place]) -> Bool {
  on.all(at => @entries[a].option(at) == @entries[b].option(at))
}

type Fate = blank | repeats(page: Size, matched: List<ItemId>) | joins(page: Size) | starts

fn Delivery.fate(self, id: ItemId) -> Fate {
  product = @product(@entries[id])
  if product.is_empty() { return :blank }

  var best: Size? = none, fewest = 4
  for page in 0..3 {
    items = @items_on(page)
    new = places_on(@pages[page]).count(at => not items.any(other => @agree(id, other, [at])))
    if not items.any(other => @product(@entries[other]) == product) { continue }

    matched = items.filter(other => @agree(id, other, places_on(@pages[page])))
    if not matched.is_empty() { return :repeats(page, matched) }
    if new < fewest { (best, fewest) = (page, new) }
  }

  if best is some(page) { :joins(page) } else { :starts }
}

data ModelPage { title: Text, off: Set<Place>, had: List<ItemId>, gained: List<ItemId> = [] }

fn Delivery.model_pages(self, incoming: [ItemId]) -> List<ModelPage> {
  var pages = List.filled_by(3, at => {
    ModelPage { title: "Page {at}", off: @pages[at], had: @items_on(at) }
  })

  for page in 0..3 {
    pages[page].gained = incoming.filter(id => @fate(id) == :joins(page))
  }

  starters = incoming.filter(id => @fate(id) is :starts)
  for id in starters {
    gained = starters.filter(other => @product(@entries[other]) == @product(@entries[id]))
    if gained[0] == id {
      pages.push(ModelPage { title: @title(@entries[id]), off: @off, had: [], gained })
    }
  }

  pages
}

// Checks what a report says of the page, by trying all 64 combinations.
fn Delivery.check_report(self, page: ModelPage, report: Report) {
  (items, on) = ((page.had + page.gained).sorted(), places_on(page.off))
  expect report.items == items
  expect report.flagged.sorted() == items.filter(a => items.any(b => a != b and @agree(a, b, on)))

  missing = List.filled_by(64, code => [code % 4, code / 4 % 4, code / 16]).count(picks => {
    page.off.all(at => picks[at] == 0)
      and on.all(at => items.any(id => @entries[id].option(at) == Value.all[picks[at]].option()))
      and not items.any(
        id => on.all(at => @entries[id].option(at) == Value.all[picks[at]].option())
      )
  })

  expect items.is_empty() or report.coverage.missing.to_int() == missing
}

fn names_of(places: Set<Place>) -> List<Text> { places.map(at => attributes[at]) }

fn Delivery.open(self) -> (Stock, Catalog) {
  var file = "sku,name,{attributes.join(",")}\n"
  for id, entry in @entries {
    options = [Place(0), 1, 2].map(at => entry.option(at))
    file.add("{id},{entry.name.base}{entry.ending()},{options.join(",")}\n")
  }

  stock = stock_from_csv(file)
  var catalog = Catalog.new(@entries.size)
  for at, off in @pages {
    page = Page.arranged(stock, "Page {at}", attributes.reversed(), names_of(off))
    catalog.move(@items_on(at), catalog.add_page(page))
  }

  (stock, catalog)
}

fn check_delivery(delivery: Delivery, skipped: Set<Size>) {
  (stock, before) = delivery.open()
  incoming = before.items_on(none).filter(id => delivery.entries[id].is_incoming)
  settings = Settings {
    by: delivery.by.map(at => copy attributes[at]),
    switched_off: Set.of(names_of(delivery.off)),
  }

  found = Gathering(stock, before, incoming, settings)
  expect found.blank == incoming.filter(id => delivery.fate(id) is :blank)
  expect found.repeats.flat_map(repeat => repeat.items).sorted()
    == incoming.filter(id => delivery.fate(id) is :repeats(_, _))
  for repeat in found.repeats {
    expect repeat.items.all(id => delivery.fate(id) == :repeats(repeat.page, repeat.matched))
  }

  var lines = 0, expected = List<ModelPage>()
  for at, page in delivery.model_pages(incoming) {
    var is_skipped = false
    if not page.gained.is_empty() {
      line = found.lines[lines]
      expect (found.title_of(line), line.is_new) == (page.title[..], at >= 3)
      expect line.gained == page.gained
      delivery.check_report(page, line.report)
      is_skipped = skipped.has(lines)
      lines += 1
    }

    if not is_skipped {
      expected.push(page)
    } else if at < 3 {
      expected.push(ModelPage { ..page, gained: [] })
    }
  }

  after = found.accepted(stock, before, skipped)
  expect found.lines.size == lines and after.pages.size == expected.size
  expect after.pages[..3] == before.pages
  for at, page in expected {
    expect after.pages[at].title == page.title
    expect after.pages[at].switched_off == Set.of(names_of(page.off))
    delivery.check_report(page, Report(stock, after, at))
  }

  // Whatever the rules are, nothing that was on a page has moved, or gone off sale.
  for page in 0..3 {
    (was, now) = (Report(stock, before, page), Report(stock, after, page))
    expect was.items.all(id => now.items.has(id) and now.flagged.has(id) == was.flagged.has(id))
  }
}

test "any delivery is proposed and accepted as the model says" (
  delivery: Delivery,
  skipped: Set<Place>,
) {
  check_delivery(delivery, Set.of(skipped.map(at => Size(at))))
}

// Generated deliveries are often too small for a tie or a match.
test "so is one of 30 items" (seed: u64, pages: [Set<Place>; 3], by: Place?, off: Set<Place>) {
  var rng = random.new(seed)
  entries = List.filled_by(30, _ => {
    home = Place.of(rng.below(8))
    Entry {
      name: Name.all[rng.below(5)],
      names_body: rng.below(2) == 0,
      row: (Value.all[rng.below(4)], Value.all[rng.below(4)], Value.all[rng.below(4)]),
      home,
      is_incoming: rng.below(8) > 0,
    }
  })

  skipped = Set.of(List.filled_by(2, _ => Size(rng.below(8))))
  check_delivery(Delivery { entries, pages, by, off }, skipped)
}
