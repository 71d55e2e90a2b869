import /src/samples { distinct_text, narrow, one_page, sample_file, skus_in, stock_from_csv }
import ./worker { Worker, down, escape, group_tees, home_key, select, tees_and_pans }

test "g proposes the sample's 13 pages, Enter makes them, and one undo takes them all back" {
  var worker = Worker(sample_file)
  screen = worker.words("g")
  expect screen.contains("13 new pages, 0 joined · 400 items placed, 0 left out")
  expect screen.contains(
    "Everyday Tee new 78 6 0 │ │✓ Oxford Shirt new 19 2 2 │ │✓ Resort Shirt new 21 99 0"
  )
  expect screen.contains("Crepe Pan new 1 0 0") and worker.pages() == []
  expect ["space skip", "enter accept", "escape cancel"].all(
    key => worker.listed_keys().contains(key)
  )

  expect worker.press("\r").contains("400 of 400 items on 13 pages")
  expect worker.app.title_of(12) == "Crepe Pan" and worker.app.save_request is none
  expect worker.press("g").contains("There's nothing to gather")
  expect worker.press("u").contains("0 of 400 items on 0 pages")
}

test "a proposal that's canceled, or all skipped, leaves nothing to undo" {
  var worker = Worker(sample_file).after("g" + each(escape, " {down}".repeat(13) + "\r"))
  expect worker.press("u").contains("There's nothing to undo.") and worker.pages() == []
}

test "a skipped line's items stay on no page, and Space takes a skip back" {
  var worker = Worker(sample_file)
  screen = worker.words("g {down}{down} {home_key} ")
  expect screen.contains("12 new pages, 0 joined · 379 items placed, 0 left out, 21 skipped")
  expect screen.contains("skip Resort Shirt new") and screen.contains("✓ Everyday Tee")
  expect worker.press("\r").contains("379 of 400 items on 12 pages")
  expect worker.words("g").contains("✓ Resort Shirt new 21 99 0")
}

test "only marked items are gathered, if any that's on no page is marked" {
  var worker = Worker(sample_file)
  expect worker.press("/wok\rg").contains("400 items placed")
  screen = worker.words("{escape}ag")
  expect screen.contains("1 new page, 0 joined") and screen.contains("Wok new 13 0 2")
  expect worker.press("\r").contains("TEE-001")
  expect worker.press("{select(0)}ag").contains("387 items placed")
}

test "a proposal can't be saved, or undone from under the worker" {
  var worker = Worker(tees_and_pans).after("{group_tees}gus")
  expect worker.pages() == ["Tee: T-1 T-2 T-3"] and worker.app.save_request is none
  expect worker.press("q").contains("Save before quitting?")
}

test "whatever is pressed in a proposal, at any size, Enter gives the pages that it showed" (
  choices: List<u8>,
  size: (u8, u8),
) {
  var worker = Worker(tees_and_pans).after("/24\rn\rg").resized(size.0 % 100, size.1 % 30)
  for choice in choices {
    :proposal(proposal, _, skipped) = copy worker.app.screen else break
    worker.do_any(choice)

    app = worker.app
    expect app.catalog.homes[3] == 0 and not app.reports[0].flagged.has(3)
    if app.history.size == 1 { continue }

    for at, line in proposal.lines {
      home = app.catalog.homes[line.gained[0]]
      expect (home is none) == skipped.has(at)
      if home is some(page) { expect app.reports[page].value == line.report }
    }
  }
}

fn barcoded_tees() -> Text {
  rows = List.filled_by(9, at => "T{at},Tee,Color {at / 3},{at % 3},{1000 + at}")
  "sku,name,color,size,barcode\n{rows.join("\n")}"
}

const switch_barcode = "a{down}{down} {escape}"

test "an attribute that's switched off in the proposal is off on its new pages" {
  var worker = Worker(barcoded_tees())
  expect worker.words("g").contains("Tee new 9 72 0")
  screen = worker.words(switch_barcode)
  expect screen.contains("Tee new 9 0 0") and screen.contains("switched off: barcode")

  expect worker.press("\r{select(0)}").contains("Choices: color (3) › size (3)  ")
  expect worker.press("\r{down}{down} ").contains("72 of 81 combinations missing")
}

test "the settings last through Esc and undo, and only a change of one drops the skips" {
  var worker = Worker(barcoded_tees())
  expect worker.press("g {switch_barcode}").contains("9 items placed")
  expect worker.words("b{down}\r").contains("3 new pages")
  expect worker.words(" b\rb{down}{escape}").contains("3 skipped")

  for keys in ["{escape}g", "\rug"] {
    expect worker.press(keys).contains("Grouped by color · switched off: barcode")
  }

  expect worker.words("b{home_key}\r{switch_barcode}").contains("Tee new 9 72 0")
}

test "a change of setting proposes pages for the same marked items" {
  expect Worker(tees_and_pans)
    .words("/tee\ragb{down}\r")
    .contains("2 new pages, 0 joined · 3 items placed")
}

test "items that have no attributes can be gathered" {
  var worker = Worker("sku,name\n1,Tee\n2,Tee\n")
  expect worker.press("ga ").contains("has no attributes")
  expect worker.words("\rb{down}\r").contains("Tee new 2 0 2")
}

const next_delivery = """
  RES-022,Resort Shirt,51.99,Sand,XS,Linen,Short,
  RES-023,Resort Shirt,78.99,Plum,L,Silk,Long,
  RES-024,Resort Shirt,49.99,Sand,M,Linen,Short,
  APR-001,Apron,19.99,Sand,M,Linen,,
  """

test "the next delivery joins pages that were split and renamed, and a repeat is left out" {
  var worker = Worker(sample_file).after("g\r{select(2)}x\r{select(3)}r\x15Evening\r")
  worker.reopen_with("{sample_file}{next_delivery}")

  screen = worker.words("g")
  expect screen.contains("1 new page, 2 joined · 3 items placed, 1 left out")
  expect screen.contains(
    "Resort Shirt - Linen existing 1 2 0 │ │✓ Evening existing 1 2 0 │ │✓ Apron new 1 0 0"
  )
  expect screen.contains("Gains RES-022") and worker.press(down).contains("Gains RES-023")
  items = worker.read_all()
  expect items.contains("Missing combinations: 2. Flagged items: 0.")
  expect items.contains("It gains 1 item:") and items.contains("It already has 9 items:")

  left_out = worker.read_all("l")
  expect left_out.contains("RES-024") and left_out.contains("because it matches RES-002 ")

  _ = worker.press("\r")
  expect worker.app.catalog.homes[400..] == [some(2), some(3), none, some(14)]
  expect worker.app.catalog.items_on(none) == [402] and worker.app.reports[2].flagged == []
}

test "a save with a delivery that lacks a column loses that column's switches" {
  file = "sku,name,size,barcode\nA,Tee,S,1\nB,Tee,M,2\n"
  var worker = Worker(file).after("ga{down} {escape}\r")
  expect worker.press(select(0)).contains("Choices: size (2)  ")

  worker.reopen_with("sku,name,size\nA,Tee,S\nB,Tee,M\n")
  worker.reopen_with(file)
  expect worker.press(select(0)).contains("Choices: size (2) › barcode (2)")
}

test "an item that's left out for a blank is shown with what it lacks" {
  var worker = Worker("sku,name,style\nG1,,ST-1\nJ5,Jacket,\n")
  expect worker.words("gl").contains("with no name to group by: │ │ G1 ST-1 │")
  expect worker.words("{escape}b{down}\rl").contains("with no style to group by: │ │ J5 Jacket │")
  expect Worker(tees_and_pans).press("gl").contains("No item is left out.")
}

test "a proposal that places nothing says why, and accepting it changes nothing" {
  var worker = Worker("sku\nG1\n")
  expect worker.press("g i").contains("0 items placed, 1 left out")
  expect worker.press("\ru").contains("There's nothing to undo.")
}

test "at 80 by 24, all of a line and all that's left out can be read, however long" {
  title = distinct_text(narrow, each(5, 400))
  (kept, gained, repeated) = (skus_in(0, 0, :crowd), skus_in(0, 1, :crowd), skus_in(1, 0, :crowd))
  rows = (kept + repeated).map(sku => "{sku},Tee,S") + gained.map(sku => "{sku},Tee,M")
  stock = stock_from_csv("sku,name,size\n{rows.join("\n")}")
  var catalog = one_page(stock, title)
  catalog.move(catalog.items_on(0)[kept.size..], none)
  var worker = Worker.with_catalog(stock, catalog)
  _ = worker.press("g")

  items = worker.read_all()
  expect (kept + gained).all(sku => items.contains("! {sku}"))
  expect Set.of(items.char_list()).has_all(Set.of(title.char_list()))

  left_out = worker.read_all("l")
  expect (kept + repeated).all(sku => left_out.contains(sku))
}

test "a count of missing combinations is shown whole, on its line or by i" {
  columns = each(9, 30)
  rows = List.filled_by(10, at => "{at},Tee{",{at}".repeat(columns)}")
  var worker = Worker("sku,name{",".repeat(columns)}\n{rows.join("\n")}")
  missing = "{"9".repeat(columns - 1)}0"
  expect worker.words("g").contains("Tee new 10 {missing} 0") == (columns == 9)
  expect worker.press("i").contains("Missing combinations: {missing}.")
}

test "a size S that follows the word Shirt isn't read as the category Shirts" {
  var worker = Worker("""
    sku,name,category,color,size
    A,Oxford Shirt S,Shirts,,S
    B,Oxford Shirt M,Shirts,,M
    C,Oxford Shirt L,Shirts,,L
    D,Oxford Pan S,Pans,,S
    E,Tee Light Blue,Shirts,LightBlue,
    F,Frying Pan 24 cm,Pans,,24cm
    """)
  _ = worker.press("g\r")
  expect worker.pages() == ["Oxford Shirt: A B C", "Oxford Pan: D", "Tee: E", "Frying Pan: F"]
}

test "names that are set off by long dashes, bars or colons gather into their products" {
  var worker = Worker("""
    sku,name,color,size
    A,Tee – Navy – M,Navy,M
    B,Tee — Red — M,Red,M
    C,Polo | Navy | M,Navy,M
    D,Polo | Red | M,Red,M
    E,Cap: Navy,Navy,
    F,Cap: Red,Red,
    """)
  _ = worker.press("g\r")
  expect worker.pages() == ["Tee: A B", "Polo: C D", "Cap: E F"]
  for page in 0..3 {
    _ = worker.press("{select(page)}p")
    expect worker.options() == ["Navy", "Red"]
    _ = worker.press(escape)
  }
}

test "a type leaves a title, a repeated header is an item, and a semicolon stays in a title" {
  var worker = Worker("""
    sku,name,type,color
    A,Frying Pan,Pan,
    sku,name,type,color
    B,Tee; Navy,,Navy
    C,Tee; Red,,Red
    """)
  _ = worker.press("g\r")
  expect worker.pages() == ["Frying: A", "name: sku", "Tee;: B C"]
}
