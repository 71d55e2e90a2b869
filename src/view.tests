// What holds on every screen. Each screen has its own tests in view/.
import json
import ./proposal
import ./report { Report }
import ./samples {
  Place, Row, Setup, Shop, attributes, distinct_text, narrow, one_page, pans_with, sample_file,
  skus_in, stock_from_csv, stock_from_table, wide,
}
import ./saved
import ./shop { prospect }
import ./view/worker {
  Worker, down, escape, group_pans, group_tees, home_key, left, select, tees_and_pans,
}

test "undo goes back a change at a time, and shows the page that was changed" {
  var worker = Worker(tees_and_pans).after("{group_tees}{group_pans}{left}{down}r\rdu")
  expect worker.pages() == ["Tee: T-1 T-2 T-3", "Pan: P-1 P-2 P-3"] and worker.app.page == 0

  // A rename that changed nothing isn't a step.
  _ = worker.press("u")
  expect worker.pages() == ["Tee: T-1 T-2 T-3"]
  expect worker.press("uu").contains("There's nothing to undo.") and worker.pages() == []
}

test "whatever is pressed, undo can bring back the start" (choices: List<u8>) {
  var worker = Worker(tees_and_pans).after("{group_tees}{group_pans}")
  for choice in choices { worker.do_any(choice) }

  while not worker.app.history.is_empty() { worker.app.undo() }
  expect worker.pages() == [] and worker.app.catalog.items_on(none).size == 6
}

test "the preview stops at a dead end, and sells the item that's chosen" {
  var worker = Worker(tees_and_pans).after("{group_tees}{left}{down}p{down}\r")
  expect worker.press("").contains("✓ color: Blue") and worker.press("").contains("✗ S")
  expect worker.press("\r").contains("Dead end: no item is Blue › S.")

  basket = worker.press("{down}\r")
  expect basket.contains("SKU    T-3") and basket.contains("Price  9.50")
  _ = worker.press("\x7f\x7f")
  expect ui.highlighted_text(worker.render()).contains("Blue")
}

test "the preview goes from page to page, and doesn't sell a flagged item" {
  var worker = Worker(tees_and_pans).after("{group_tees}{group_pans}{left}{down}p]")
  expect worker.press("{down}\r").contains("Held back: every item that's 28 cm is flagged.")
  expect worker.press("]").contains("Preview 1 of 2")
  expect worker.press("[{escape}").contains("P-1")
}

test "a page with no choices sells its one item, or nothing if it has two" {
  expect Worker(tees_and_pans).press("/24\rn\r{left}{down}p").contains("SKU    P-1")
  expect Worker(tees_and_pans)
    .press("/28\ran\r{left}{down}p")
    .contains("Nothing tells these apart: P-2, P-3")
}

test "no keys on any screen, at any size, leave a report out of date" (
  choices: List<u8>,
  screen: (Bool, Bool),
  size: (u8, u8),
) {
  keys = if screen.0 { "anAll\r" } else { group_tees + group_pans }
  var worker = Worker(tees_and_pans)
    .after("{keys}{left}{down}{if screen.1 { "\r" } else { "p" }}")
    .resized(size.0 % 100, size.1 % 30)
  for choice in choices {
    worker.do_any(choice)

    app = worker.app
    fresh = List.filled_by(app.catalog.pages.size, page => Report(app.stock, app.catalog, page))
    expect app.reports.map(report => report.value) == fresh
    expect app.marked.all(item => app.catalog.homes[item] == app.page)

    // An offer is only on the screen while it's the one for the page as it stands.
    if app.dialog is some(:split(page, offer)) {
      expect proposal.for_page(app.stock, app.catalog, page, fresh[page]) == offer.value
    }
  }
}

fn check_shopping(shop: Shop) {
  var worker = Worker.with_catalog(shop.stock(), shop.catalog()).resized(100, 30)
  stock = shop.stock()
  for id, (_, place) in shop.placed {
    page = place else continue
    item = stock.items[id]
    _ = worker.press("{select(page)}p")
    for choice in copy worker.app.reports[page].survey.choices {
      row = choice.options.find(item.value(choice.attribute)) else panic("it's an option")
      _ = worker.press("{home_key}{down.repeat(row)}\r")
    }

    off = shop.setups[page].switched_off
    twins = List.filled_by(stock.items.size, other => other).count(other => {
      other != id and shop.placed[other].1 == place and [0, 1, 2].all(at => {
        off == at or stock.items[other].value(attributes[at]) == item.value(attributes[at])
      })
    })

    // The other panel has the title, which could be any text.
    basket = worker.right_panel().join("\n")
    if twins == 0 {
      expect basket.contains("SKU    {item.sku} ")
    } else {
      expect not basket.contains("SKU    ")
    }

    _ = worker.press(escape)
  }
}

test "picking an item's own values in the preview buys it, unless it has a twin" (shop: Shop) {
  check_shopping(shop)
}

test "twins aren't sold on a page whose title looks like the basket" {
  setups = [Setup { title: "SKU", swaps: [], switched_off: none }; 3]
  twin: (Row, Place?) = ((:green, :green, :green), 2)
  check_shopping(Shop { setups, placed: [twin, twin] })
}

test "every item of a crowded shop is bought or held back" { check_shopping(Shop.crowded(1)) }

test "pans whose lids look the same to a shopper are flagged" {
  lids = each<List<Text>>(
    ["Steel", "(none)", ""],
    ["Steel", "Gla\u{200b}ss", "Glass"],
    ["Steel", "\u{feff}", ""],
  )
  expect Worker.with_one_page(pans_with(lids)).app.reports[0].flagged == [1, 2]
}

table Piece        | written: Str                            | seen: Str {
  nothing          | ""                                      | ""
  word             | "Glass"                                 | "glass"
  capitals         | "GLASS"                                 | "glass"
  space            | " "                                     | ""
  zero_width_space | "\u{200b}"                              | ""
  soft_hyphen      | "\u{ad}"                                | ""
  direction_mark   | "\u{200e}"                              | ""
  control          | "\x1f"                                  | ""
  blank_label      | "(none)"                                | "(none)"
  opening          | "( No"                                  | "(no"
  closing          | "ne )"                                  | "ne)"
  long             | "Tempered with a steam vent and a knob" | "temperedwithasteamventandaknob"
}

// What a shopper can read in the preview's selected row, apart from its remark.
fn Worker.option_seen(edit self) -> Text {
  row = ui.highlighted_text(@render()).replace("held back", "").replace("1 item", "").lower_ascii()
  row.bytes.filter(byte => byte.is_letter() or byte is '(' | ')').utf8_lossy()
}

test "the preview has one option for each value that a shopper can tell from the others" {
  pairs = Piece.all.flat_map(first => Piece.all.map(second => (first, second)))
  values = if each(false, true) { pairs.reversed() } else { pairs }
  file = pans_with(values.map(((first, second)) => "{first.written}{second.written}"))
  var worker = Worker.with_one_page(file).resized(100, 30).after("p")
  var shown = List<Text>()
  for _ in 0..worker.app.reports[0].survey.choices[0].options.size {
    shown.push(worker.option_seen())
    _ = worker.press(down)
  }

  readable = values.map(((first, second)) => "{first.seen}{second.seen}")
  expected = Set.of(readable.filter(value => not value.is_empty())).keys()
  expect shown.size == expected.size and shown.sorted() == expected.sorted()
}

test "the preview shows where two long options differ" {
  start = "Tempered glass with a steam vent and a stay-cool knob in"
  file = pans_with(["{start} black", "{start} white"])
  screen = Worker.with_one_page(file).resized(100, 30).press("p")
  expect screen.contains("black") and screen.contains("white")
}

// Checks a page's sizes as the preview shows them, and as the catalog saves them.
fn check_sizes(supplied: [Str], expected: [Str]) {
  rows = List.filled_by(supplied.size, at => "P-{at},\"{supplied[at]}\"\n").join("")
  var worker = Worker.with_one_page("sku,size\n{rows}")
  _ = worker.press("p")
  for size in expected {
    expect ui.highlighted_text(worker.render()).trim().trim_suffix("1 item").trim() == size
    _ = worker.press(down)
  }

  text = worker.saved_text().words().list().join(" ")
  expect text.contains("\"options\": [ \"{expected.join("\", \"")}\" ]")
}

test "fractions and commas are ordered by their value" {
  check_sizes(
    ["1 1/2 qt", "1 qt", "3/4 qt", "2 qt", "1-1/4 qt"],
    ["3/4 qt", "1 qt", "1-1/4 qt", "1 1/2 qt", "2 qt"],
  )
  check_sizes(["15½", "16", "15", "15 3/4"], ["15", "15½", "15 3/4", "16"])
  check_sizes(["1,5 l", "1,25 l", "1 l", "0,75 l"], ["0,75 l", "1 l", "1,25 l", "1,5 l"])
  check_sizes(["1,000 ml", "750 ml"], ["750 ml", "1,000 ml"])
}

test "a comma after a leading 0 is a decimal point, even before three digits" {
  check_sizes(["1 l", "0,750 l", "0,5 l", "0,125 l"], ["0,125 l", "0,5 l", "0,750 l", "1 l"])
  check_sizes(["1,000 ml", "750 ml", "10,500 ml"], ["750 ml", "1,000 ml", "10,500 ml"])
}

test "any other slash ends a number, and equal numbers keep the supplier's order" {
  check_sizes(["11/2", "6/8", "6", "1/25", "1"], ["1/25", "1", "6/8", "6", "11/2"])
}

test "the smallest and largest clothing sizes are in order" {
  check_sizes(
    ["XX-Large", "6XL", "X-Large", "Small", "XXX-Large", "XX-Small"],
    ["XX-Small", "Small", "X-Large", "XX-Large", "XXX-Large", "6XL"],
  )
}

test "g proposes the sample's 13 pages, Enter makes them, and one undo takes them all back" {
  var worker = Worker(sample_file)
  screen = worker.words("g")
  expect screen.contains("13 new pages, 0 joined · 400 items placed, 0 left out")
  expect screen.contains(
    "Everyday Tee new 78 6 0 │ │✓ Oxford Shirt new 19 2 2 │ │✓ Resort Shirt new 21 99 0"
  )
  expect screen.contains("Crepe Pan new 1 0 0") and worker.pages() == []
  expect ["space skip", "enter accept", "escape cancel"].all(
    key => worker.listed_keys().contains(key)
  )

  expect worker.press("\r").contains("400 of 400 items on 13 pages")
  expect worker.app.title_of(12) == "Crepe Pan" and worker.app.save_request is none
  expect worker.press("g").contains("There's nothing to gather")
  expect worker.press("u").contains("0 of 400 items on 0 pages")
}

test "a proposal that's canceled, or all skipped, leaves nothing to undo" {
  var worker = Worker(sample_file).after("g" + each(escape, " {down}".repeat(13) + "\r"))
  expect worker.press("u").contains("There's nothing to undo.") and worker.pages() == []
}

test "a skipped line's items stay on no page, and Space takes a skip back" {
  var worker = Worker(sample_file)
  screen = worker.words("g {down}{down} {home_key} ")
  expect screen.contains("12 new pages, 0 joined · 379 items placed, 0 left out, 21 skipped")
  expect screen.contains("skip Resort Shirt new") and screen.contains("✓ Everyday Tee")
  expect worker.press("\r").contains("379 of 400 items on 12 pages")
  expect worker.words("g").contains("✓ Resort Shirt new 21 99 0")
}

test "only marked items are gathered, if any that's on no page is marked" {
  var worker = Worker(sample_file)
  expect worker.press("/wok\rg").contains("400 items placed")
  screen = worker.words("{escape}ag")
  expect screen.contains("1 new page, 0 joined") and screen.contains("Wok new 13 0 2")
  expect worker.press("\r").contains("TEE-001")
  expect worker.press("{select(0)}ag").contains("387 items placed")
}

test "a proposal can't be saved, or undone from under the worker" {
  var worker = Worker(tees_and_pans).after("{group_tees}gus")
  expect worker.pages() == ["Tee: T-1 T-2 T-3"] and worker.app.save_request is none
  expect worker.press("q").contains("Save before quitting?")
}

fn barcoded_tees() -> Text {
  rows = List.filled_by(9, at => "T{at},Tee,Color {at / 3},{at % 3},{1000 + at}")
  "sku,name,color,size,barcode\n{rows.join("\n")}"
}

const switch_barcode = "a{down}{down} {escape}"

test "an attribute that's switched off in the proposal is off on its new pages" {
  var worker = Worker(barcoded_tees())
  expect worker.words("g").contains("Tee new 9 72 0")
  screen = worker.words(switch_barcode)
  expect screen.contains("Tee new 9 0 0") and screen.contains("switched off: barcode")

  expect worker.press("\r{select(0)}").contains("Choices: color (3) › size (3)  ")
  expect worker.press("\r{down}{down} ").contains("72 of 81 combinations missing")
}

test "the settings last through Esc and undo, and only a change of one drops the skips" {
  var worker = Worker(barcoded_tees())
  expect worker.press("g {switch_barcode}").contains("9 items placed")
  expect worker.words("b{down}\r").contains("3 new pages")
  expect worker.words(" b\rb{down}{escape}").contains("3 skipped")

  for keys in ["{escape}g", "\rug"] {
    expect worker.press(keys).contains("Grouped by color · switched off: barcode")
  }

  expect worker.words("b{home_key}\r{switch_barcode}").contains("Tee new 9 72 0")
}

test "a change of setting proposes pages for the same marked items" {
  expect Worker(tees_and_pans)
    .words("/tee\ragb{down}\r")
    .contains("2 new pages, 0 joined · 3 items placed")
}

test "items that have no attributes can be gathered" {
  var worker = Worker("sku,name\n1,Tee\n2,Tee\n")
  expect worker.press("ga ").contains("has no attributes")
  expect worker.words("\rb{down}\r").contains("Tee new 2 0 2")
}

const next_delivery = """
  RES-022,Resort Shirt,51.99,Sand,XS,Linen,Short,
  RES-023,Resort Shirt,78.99,Plum,L,Silk,Long,
  RES-024,Resort Shirt,49.99,Sand,M,Linen,Short,
  APR-001,Apron,19.99,Sand,M,Linen,,
  """

test "the next delivery joins pages that were split and renamed, and a repeat is left out" {
  var worker = Worker(sample_file).after("g\r{select(2)}x\r{select(3)}r\x15Evening\r")
  worker.reopen_with("{sample_file}{next_delivery}")

  screen = worker.words("g")
  expect screen.contains("1 new page, 2 joined · 3 items placed, 1 left out")
  expect screen.contains(
    "Resort Shirt - Linen existing 1 2 0 │ │✓ Evening existing 1 2 0 │ │✓ Apron new 1 0 0"
  )
  expect screen.contains("Gains RES-022") and worker.press(down).contains("Gains RES-023")
  items = worker.read_all()
  expect items.contains("Missing combinations: 2. Flagged items: 0.")
  expect items.contains("It gains 1 item:") and items.contains("It already has 9 items:")

  left_out = worker.read_all("l")
  expect left_out.contains("RES-024") and left_out.contains("because it matches RES-002 ")

  _ = worker.press("\r")
  expect worker.app.catalog.homes[400..] == [some(2), some(3), none, some(14)]
  expect worker.app.catalog.items_on(none) == [402] and worker.app.reports[2].flagged == []
}

test "an item that's left out for a blank is shown with what it lacks" {
  var worker = Worker("sku,name,style\nG1,,ST-1\nJ5,Jacket,\n")
  expect worker.words("gl").contains("with no name to group by: │ │ G1 ST-1 │")
  expect worker.words("{escape}b{down}\rl").contains("with no style to group by: │ │ J5 Jacket │")
  expect Worker(tees_and_pans).press("gl").contains("No item is left out.")
}

test "a proposal that places nothing says why, and accepting it changes nothing" {
  var worker = Worker("sku\nG1\n")
  expect worker.press("g i").contains("0 items placed, 1 left out")
  expect worker.press("\ru").contains("There's nothing to undo.")
}

test "at 80 by 24, all of a line and all that's left out can be read, however long" {
  title = distinct_text(narrow, each(5, 400))
  (kept, gained, repeated) = (skus_in(0, 0, :crowd), skus_in(0, 1, :crowd), skus_in(1, 0, :crowd))
  rows = (kept + repeated).map(sku => "{sku},Tee,S") + gained.map(sku => "{sku},Tee,M")
  stock = stock_from_csv("sku,name,size\n{rows.join("\n")}")
  var catalog = one_page(stock, title)
  catalog.move(catalog.items_on(0)[kept.size..], none)
  var worker = Worker.with_catalog(stock, catalog)
  _ = worker.press("g")

  items = worker.read_all()
  expect (kept + gained).all(sku => items.contains("! {sku}"))
  expect Set.of(items.char_list()).has_all(Set.of(title.char_list()))

  left_out = worker.read_all("l")
  expect (kept + repeated).all(sku => left_out.contains(sku))
}

test "whatever is pressed in a proposal, at any size, Enter gives the pages that it showed" (
  choices: List<u8>,
  size: (u8, u8),
) {
  var worker = Worker(tees_and_pans).after("/24\rn\rg").resized(size.0 % 100, size.1 % 30)
  for choice in choices {
    offer = copy worker.app.gathering else break
    skipped = copy worker.app.skipped_lines
    worker.do_any(choice)

    app = worker.app
    expect app.catalog.homes[3] == 0 and not app.reports[0].flagged.has(3)
    if app.history.size == 1 { continue }

    for at, line in offer.lines {
      home = app.catalog.homes[line.gained[0]]
      expect (home is none) == skipped.has(at)
      if home is some(page) { expect app.reports[page].value == line.report }
    }
  }
}

test "a count of missing combinations is shown whole, on its line or by i" {
  columns = each(9, 30)
  rows = List.filled_by(10, at => "{at},Tee{",{at}".repeat(columns)}")
  var worker = Worker("sku,name{",".repeat(columns)}\n{rows.join("\n")}")
  missing = "{"9".repeat(columns - 1)}0"
  expect worker.words("g").contains("Tee new 10 {missing} 0") == (columns == 9)
  expect worker.press("i").contains("Missing combinations: {missing}.")
}

// The keys that rename the option in this row of the preview.
fn rename(row: Int, name: Str) -> Text { "{home_key}{down.repeat(row)}r\x15{name}\r" }

// Returns the picks of each SKU in the saved catalog.
fn Worker.saved_picks(self) -> Map<Text, List<Text>> {
  document = json.parse(@saved_text())
  var picks = Map<Text, List<Text>>()
  for page in document.at("pages").items() {
    for item in page.at("for_sale").items().list() + page.at("flagged").items().list() {
      picks[item.at("sku").text()] = item.at("picks").decode<List<Text>>()
    }
  }

  picks
}

fn Worker.saved_count(self, pick: Str) -> Int {
  @saved_picks().count((_, picks) => picks.has(pick))
}

fn Worker.pages_offering(self, color: Str) -> List<Text> {
  List
    .filled_by(@app.reports.size, page => Size(page))
    .filter(page => @app.reports[page].survey.choices.any(choice => choice.options.has(color)))
    .map(page => copy @app.title_of(page))
}

const navy_pages: List<Text> = ["Everyday Tee", "Oxford Shirt", "Pique Polo", "Henley Shirt"]

test "Navy is renamed on every page, in searches and in the saved catalog, and one undo is enough" {
  var worker = Worker(sample_file)
  expect worker.press("g\r{select(0)}p").contains("r rename")
  (pages, before) = (worker.pages(), worker.saved_text())
  worker.app.note_saved()

  expect worker.press(rename(2, "Midnight")).contains("not saved") and worker.app.notice == ""
  expect worker.options() == ["White", "Black", "Midnight", "Heather", "Olive", "Red", "Mustard"]
  expect worker.pages_offering("Midnight") == navy_pages and worker.pages() == pages
  expect worker.saved_count("Midnight") == 37 and worker.saved_count("Navy") == 0

  _ = worker.press(escape)
  expect worker.find("midnight").size == 11 and worker.find("navy") == worker.find("midnight")

  expect not worker.press("u").contains("not saved")
  expect worker.pages_offering("Navy") == navy_pages and worker.saved_text() == before
  expect worker.find("midnight") == []
}

test "a name covers each spelling, is offered after reopening, and goes when it's left blank" {
  var worker = Worker(sample_file).after("g\r{select(1)}p")
  row = worker.options().find("Sky") else panic("Oxford Shirt has it")
  before = worker.saved_text()
  _ = worker.press(rename(row, "  Sky   Blue "))
  expect worker.saved_count("Sky Blue") == 17 and worker.saved_picks()["OXF-019"].has("Sky Blue")

  worker.reopen_with(sample_file)
  _ = worker.press("{select(1)}p{down.repeat(row)}")
  expect worker.press("r!").contains("│ Sky Blue! ")
  expect not worker.press(escape).contains("not saved") and worker.app.history.is_empty()

  _ = worker.press("r\x15\r")
  expect worker.options()[row] == "Sky" and worker.saved_text() == before
}

const polos = """
  sku,name,color,size,trim
  P1,Polo - NVY / LRG,NVY,LRG,NVY
  P2,Polo - NVY / SML,NVY,SML,WHT
  P3,Polo - WHT / MED,WHT,MED,NVY
  P4,Polo - WHT / SML,WHT,SML,
  """

// These keys end in the preview, with Navy picked. Each size that's named moves ahead of the rest.
fn name_the_polos() -> Text {
  sizes = rename(0, "Large") + rename(1, "Small") + rename(2, "Medium")
  "g\r{select(0)}p{rename(0, "Navy")}\r{sizes}"
}

test "options are ordered by their names, and the same text under another attribute stays" {
  var worker = Worker(polos).after(name_the_polos())
  expect worker.options() == ["Small", "Medium", "Large"]
  expect ui.highlighted_text(worker.render()).contains("Medium")

  _ = worker.press("{down}\r")
  expect worker.options() == ["NVY", "WHT", "(none)"]
  expect worker.press("{down}{down}r").contains("A blank option can't be renamed.")
  expect worker.app.dialog is none

  basket = worker.press("{home_key}\r")
  expect ["SKU    P1", "Polo - NVY / LRG", "Navy · Large · NVY"].all(text => basket.contains(text))
  _ = worker.press(left.repeat(3))
  expect worker.options() == ["Navy", "WHT"] and worker.app.title_of(0) == "Polo"
}

test "the lists of items and the grid show the names" {
  var worker = Worker(polos).after(name_the_polos())
  expect worker.press(escape).contains("Navy · Small · WHT")
  expect worker.read_all().contains("size: Large")
  grid = worker.press("\r")
  expect grid.contains("Navy › Small") and grid.contains("Small, Medium, Large")
  expect not grid.contains("SML") and not grid.contains("LRG")
}

test "a later delivery's item joins its page, with the names" {
  var worker = Worker(polos).after(name_the_polos())
  worker.reopen_with("{polos}\nP5,Polo - nvy / MED,nvy,MED,NVY")
  expect worker.words("gi").contains("P5 Polo - nvy / MED Navy · Medium · NVY")
  _ = worker.press("{escape}\r")
  expect worker.pages() == ["Polo: P1 P2 P3 P4 P5"]
  expect worker.saved_picks()["P5"] == ["Navy", "Medium", "NVY"]
}

test "a later item that's spelled as the name is that option, and takes nothing off sale" {
  more = "P5,Polo - NAVY / large,NAVY,large,NVY\nP6,Polo - NAVY / MED,NAVY,MED,NVY"
  var worker = Worker(polos).after(name_the_polos())
  worker.reopen_with("{polos}\n{more}")
  expect worker.press("gl").contains("because it matches P1")
  _ = worker.press("{escape}\r{select(0)}")
  expect worker.saved_picks()["P6"] == ["Navy", "Medium", "NVY"]
  expect worker.app.reports[0].flagged == [] and worker.find("lrg") == ["P1"]
  expect worker.find("nvy medium") == ["P3", "P6"]
}

test "a name that another option has makes them one, and the worker is told what that flags" {
  var worker = Worker.with_one_page("sku,color,size\nA,Red,S\nB,Red,M\nC,Blue,L\n")
  screen = worker.words("p\r{rename(0, "m")}")
  expect screen.contains("Another size has that name, so the two are now one option.")
  expect screen.contains("That flags 2 more items.")

  // Nothing that's red is for sale now, so that pick is taken back.
  expect worker.options() == ["Red", "Blue"] and worker.app.reports[0].flagged == [0, 1]
  expect worker.saved_picks()["B"] == ["Red", "m"]
}

test "a name that changes nothing isn't a step" {
  var worker = Worker.with_one_page(polos).after("p{rename(0, each("NVY", " NVY ", "", "(none)"))}")
  expect worker.app.dialog is none and worker.app.history.is_empty()
}

test "a split's new titles use the names, and a later rename leaves them alone" {
  stock = stock_from_table("name,cloth,size,fit Tee,WL,S,Slim Tee,WL,M,Slim Tee,SK,L,Wide")
  var worker = Worker.with_catalog(stock, one_page(stock, "Tee")).resized(100, 30)
  _ = worker.press("{select(0)}p{rename(0, "Wool")}{escape}x\r")
  worker.app.rename_option("cloth", "SK", "Silk")
  expect worker.pages() == ["Tee - Wool: 1 2", "Tee - SK: 3"]
}

test "u undoes a rename in the preview, even one that's picked, and no other change" {
  var worker = Worker(polos)
  expect not worker.press("g\r{select(0)}p").contains("u undo")
  screen = worker.press("{rename(0, "Navy")}\r{rename(0, "Large")}")
  expect screen.contains("u undo") and worker.press("u").contains("✓ color: Navy")
  expect worker.options() == ["LRG", "SML", "MED"]

  expect worker.press("u").contains("Choose color") and worker.options() == ["NVY", "WHT"]
  expect worker.press("u").contains("4 of 4 items on 1 page")
}

table Name | typed: Str {
  blank    | ""
  taken    | "green"
  alike    | "RED"
  fresh    | "Teal"
  size     | "XL"
}

type PreviewStep = pick(row: Place) | unpick | next_page | undo | rename(row: Place, name: Name)

fn check_preview_steps(shop: Shop, steps: [PreviewStep]) {
  var worker = Worker.with_catalog(shop.stock(), shop.catalog()).resized(100, 30)
  for step in steps {
    if worker.app.screen is :sorting { _ = worker.press("{select(0)}p") }
    :preview(page, picks) = copy worker.app.screen else panic("it's the preview")
    _ = worker.press(match step {
      :pick(row) => "{home_key}{down.repeat(row)}\r"
      :unpick => left
      :next_page => "]"
      :undo => "u"
      :rename(row, _) => "{home_key}{down.repeat(row)}r"
    })

    if step is :rename(row, name) and worker.app.dialog is not none {
      was = copy worker.app.stock
      choice = copy worker.app.reports[page].survey.choices[picks.size]
      option = choice.options[min(row, choice.options.size - 1)]
      _ = worker.press("\x15{name.typed}\r")
      for id, item in worker.app.stock.items {
        had_option = was.items[id].value(choice.attribute) == option
        expect name is :blank or not had_option or item.value(choice.attribute) == name.typed
      }
    }

    app = worker.app
    expect app.catalog.homes == shop.catalog().homes and app.catalog.pages == shop.catalog().pages
    if app.screen is :preview(now, path) {
      expect path.is_empty() or prospect(app.reports[now].survey, path) is :open(_)
    }

    // Someone who opens the saved catalog sees and finds just what the worker does.
    other = App.new(shop.stock(), saved.decode(shop.stock(), worker.saved_text()).catalog)
    expect other.reports == app.reports and other.search_texts == app.search_texts
  }

  while not worker.app.history.is_empty() { worker.app.undo() }
  expect worker.app.stock.value == shop.stock()
}

test "any renames, picks and undos move no item, and leave what's shown and saved alike" (
  shop: Shop,
  seed: u64?,
  steps: List<PreviewStep>,
) {
  check_preview_steps(if seed is some(scatter) { Shop.crowded(scatter) } else { shop }, steps)
}

test "the names outlast any other change, even removing the only page" {
  var worker = Worker(polos).after(name_the_polos())
  before = copy worker.app.catalog.names
  _ = worker.press(escape + each("m\r", "nOther\r", "r Shirt\r", "\r] ", "x\r", "dg\r"))
  expect worker.app.history.size > 5 and worker.app.catalog.names == before
}

test "a name that made two colors one can be taken back after reopening, with or without a choice" {
  count = each(4, 2)
  rows = ["A,Tee,NVY,S", "B,Tee,BLK,S", "C,Tee,NVY,M", "D,Tee,BLK,M"]
  file = "sku,name,color,size\n{rows[..count].join("\n")}"
  var worker = Worker(file).after("g\r{select(0)}p{rename(0, "BLK")}")
  joined = worker.saved_text()

  worker.reopen_with(file)
  expect worker.words("{select(0)}p").contains("o rename other")
  expect worker.press("o").contains("color: BLK") and worker.listed_keys().contains("enter rename")
  _ = worker.press("\r\x15\r")
  expect worker.options() == ["NVY", "BLK"]
  expect worker.saved_picks().size == count and worker.saved_text().contains(`"flagged": []`)

  _ = worker.press("u")
  expect worker.saved_text() == joined and worker.app.reports[0].flagged.size == count
}

// Reads down the dialog of other options, and gives this one a blank name.
fn Worker.blank_other(edit self, attribute: Str, option: Str) {
  _ = @press("o")
  var seen = Set<Text>()
  while ui.highlighted_text(@render()) != "{attribute}: {option}" {
    expect seen.add(ui.highlighted_text(@render()))
    _ = @press(down)
  }

  _ = @press("\r\x15\r")
}

// A stock's item, one of its attributes, and the name that its option is given.
type Naming = (u8, Place, Name)

fn check_names_come_off(shop: Shop, namings: [Naming]) {
  if shop.placed.is_empty() { return }

  var first = Worker.with_catalog(shop.stock(), shop.catalog()).resized(100, 30)
  for (item, at, name) in namings {
    option = copy first.app.stock.items[item % shop.placed.size].value(attributes[at])
    if not option.is_empty() { first.app.rename_option(attributes[at], option, name.typed) }
  }

  // She has nothing to undo, as after a reopening.
  supplied = shop.stock()
  var worker = Worker.with_catalog(supplied, first.app.catalog.value).resized(100, 30)
  for id, (_, place) in shop.placed {
    page = place else continue
    for attribute in attributes {
      // The supplier's spelling may itself be another option's name, which takes a second blank.
      for _ in 0..2 {
        shown = copy worker.app.stock.items[id].value(attribute)
        if shown == supplied.items[id].value(attribute) { break }

        _ = worker.press("{select(page)}p")
        worker.blank_other(attribute, shown)
        _ = worker.press(escape)
      }

      expect worker.app.stock.items[id].value(attribute) == supplied.items[id].value(attribute)
    }
  }

  expect worker.app.catalog.pages == shop.catalog().pages
}

test "after any renames, the preview can give each item on a page the supplier's spelling back" (
  shop: Shop,
  seed: u64,
  namings: List<Naming>,
) {
  check_names_come_off(shop, namings)
  check_names_come_off(Shop.crowded(seed), namings)
}

test "an option under the title is renamed on every page, and a blank one isn't offered" {
  var worker = Worker("sku,name,color,fit,lid\nA,Tee,NVY,Slim,\nB,Cap,NVY,,\nC,Cap,RED,,")
  screen = worker.press("g\r{select(0)}po")
  expect screen.contains("color: NVY") and screen.contains("fit: Slim")
  expect not screen.contains("lid") and worker.press("\r\x15Navy\r").contains("Navy · Slim")
  expect worker.press("]").contains("Choose color") and worker.options() == ["Navy", "RED"]
  expect worker.press("{rename(0, "")}o").contains("This page has no other option to rename.")
}

test "a pick isn't taken for one of the choice that a rename puts before it" {
  var worker = Worker.with_one_page("sku,color,trim\nA,NVY,NVY\nB,BLK,WHT\n")
  expect worker.press("p{rename(0, "BLK")}\r").contains("✓ trim: NVY")
  expect not worker.press(each("o\r\x15\r", "u")).contains("✓")
}

test "a size S that follows the word Shirt isn't read as the category Shirts" {
  var worker = Worker("""
    sku,name,category,color,size
    A,Oxford Shirt S,Shirts,,S
    B,Oxford Shirt M,Shirts,,M
    C,Oxford Shirt L,Shirts,,L
    D,Oxford Pan S,Pans,,S
    E,Tee Light Blue,Shirts,LightBlue,
    F,Frying Pan 24 cm,Pans,,24cm
    """)
  _ = worker.press("g\r")
  expect worker.pages() == ["Oxford Shirt: A B C", "Oxford Pan: D", "Tee: E", "Frying Pan: F"]
}

// Returns the text in the preview's right panel, without its spaces or the ends of its lines.
fn Worker.basket(edit self) -> Text { @right_panel().join("").replace("│", "").replace(" ", "") }

test "the basket shows a long SKU to its last digit, and the price" {
  sku = "ACME-NORTH-2027-SPRING-OXFORD-LONGSLEEVE-NAVY-0001"
  var worker =
    Worker.with_one_page("sku,name,price,color\n{sku},Oxford,39.99,Navy\nB,Oxford,39.99,Red\n")
  _ = worker.press("p\r")
  expect worker.basket() == "OxfordNavySKU{sku}Price39.99"
}

test "the basket cuts nothing while it has room, and a long name doesn't cut the SKU" {
  name = distinct_text(wide, each(3, 60, 1000))
  color = distinct_text(wide + 1000, each(3, 60))
  sku = distinct_text(narrow, each(3, 33, 34, 120))
  price = distinct_text(narrow + 200, each(3, 50))
  var worker = Worker.with_one_page("sku,name,price,color\n{sku},{name},{price},{color}\n")
  _ = worker.press("p")
  basket = worker.basket()
  expect basket.ends_with("SKU{sku}Price{price}")
  expect basket.starts_with(name + color) or name.char_count() == 1000
}

test "names that are set off by long dashes, bars or colons gather into their products" {
  var worker = Worker("""
    sku,name,color,size
    A,Tee – Navy – M,Navy,M
    B,Tee — Red — M,Red,M
    C,Polo | Navy | M,Navy,M
    D,Polo | Red | M,Red,M
    E,Cap: Navy,Navy,
    F,Cap: Red,Red,
    """)
  _ = worker.press("g\r")
  expect worker.pages() == ["Tee: A B", "Polo: C D", "Cap: E F"]
  for page in 0..3 {
    _ = worker.press("{select(page)}p")
    expect worker.options() == ["Navy", "Red"]
    _ = worker.press(escape)
  }
}
