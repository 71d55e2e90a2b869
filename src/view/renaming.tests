// Renaming an option in the preview, and what the other screens and a save then show.
import json
import extra/term_ui as ui
import /src/app { App }
import /src/samples { Place, Shop, attributes, one_page, sample_file, stock_from_table }
import /src/saved
import /src/shop { prospect }
import ./worker { Worker, down, escape, home_key, left, select }

// The keys that rename the option in this row of the preview.
fn rename(row: Int, name: Str) -> Text { "{home_key}{down.repeat(row)}r\x15{name}\r" }

// Returns the picks of each SKU in the saved catalog.
fn Worker.saved_picks(self) -> Map<Text, List<Text>> {
  document = json.parse(@saved_text())
  var picks = Map<Text, List<Text>>()
  for page in document.at("pages").items() {
    for item in page.at("for_sale").items().list() + page.at("flagged").items().list() {
      picks[item.at("sku").text()] = item.at("picks").decode<List<Text>>()
    }
  }

  picks
}

fn Worker.saved_count(self, pick: Str) -> Int {
  @saved_picks().count((_, picks) => picks.has(pick))
}

fn Worker.pages_offering(self, color: Str) -> List<Text> {
  List
    .filled_by(@app.reports.size, page => Size(page))
    .filter(page => @app.reports[page].survey.choices.any(choice => choice.options.has(color)))
    .map(page => copy @app.title_of(page))
}

const navy_pages: List<Text> = ["Everyday Tee", "Oxford Shirt", "Pique Polo", "Henley Shirt"]

test "Navy is renamed on every page, in searches and in the saved catalog, and one undo is enough" {
  var worker = Worker(sample_file)
  expect worker.press("g\r{select(0)}p").contains("r rename")
  (pages, before) = (worker.pages(), worker.saved_text())
  worker.app.note_saved()

  expect worker.press(rename(2, "Midnight")).contains("not saved") and worker.app.notice == ""
  expect worker.options() == ["White", "Black", "Midnight", "Heather", "Olive", "Red", "Mustard"]
  expect worker.pages_offering("Midnight") == navy_pages and worker.pages() == pages
  expect worker.saved_count("Midnight") == 37 and worker.saved_count("Navy") == 0

  _ = worker.press(escape)
  expect worker.find("midnight").size == 11 and worker.find("navy") == worker.find("midnight")

  expect not worker.press("u").contains("not saved")
  expect worker.pages_offering("Navy") == navy_pages and worker.saved_text() == before
  expect worker.find("midnight") == []
}

test "a name covers each spelling, is offered after reopening, and goes when it's left blank" {
  var worker = Worker(sample_file).after("g\r{select(1)}p")
  row = worker.options().find("Sky") else panic("Oxford Shirt has it")
  before = worker.saved_text()
  _ = worker.press(rename(row, "  Sky   Blue "))
  expect worker.saved_count("Sky Blue") == 17 and worker.saved_picks()["OXF-019"].has("Sky Blue")

  worker.reopen_with(sample_file)
  _ = worker.press("{select(1)}p{down.repeat(row)}")
  expect worker.press("r!").contains("│ Sky Blue! ")
  expect not worker.press(escape).contains("not saved") and worker.app.history.is_empty()

  _ = worker.press("r\x15\r")
  expect worker.options()[row] == "Sky" and worker.saved_text() == before
}

const polos = """
  sku,name,color,size,trim
  P1,Polo - NVY / LRG,NVY,LRG,NVY
  P2,Polo - NVY / SML,NVY,SML,WHT
  P3,Polo - WHT / MED,WHT,MED,NVY
  P4,Polo - WHT / SML,WHT,SML,
  """

// These keys end in the preview, with Navy picked. Each size that's named moves ahead of the rest.
fn name_the_polos() -> Text {
  sizes = rename(0, "Large") + rename(1, "Small") + rename(2, "Medium")
  "g\r{select(0)}p{rename(0, "Navy")}\r{sizes}"
}

test "options are ordered by their names, and the same text under another attribute stays" {
  var worker = Worker(polos).after(name_the_polos())
  expect worker.options() == ["Small", "Medium", "Large"]
  expect ui.highlighted_text(worker.render()).contains("Medium")

  _ = worker.press("{down}\r")
  expect worker.options() == ["NVY", "WHT", "(none)"]
  expect worker.press("{down}{down}r").contains("A blank option can't be renamed.")
  expect worker.app.dialog is none

  basket = worker.press("{home_key}\r")
  expect ["SKU    P1", "Polo - NVY / LRG", "Navy · Large · NVY"].all(text => basket.contains(text))
  _ = worker.press(left.repeat(3))
  expect worker.options() == ["Navy", "WHT"] and worker.app.title_of(0) == "Polo"
}

test "the lists of items and the grid show the names" {
  var worker = Worker(polos).after(name_the_polos())
  expect worker.press(escape).contains("Navy · Small · WHT")
  expect worker.read_all().contains("size: Large")
  grid = worker.press("\r")
  expect grid.contains("Navy › Small") and grid.contains("Small, Medium, Large")
  expect not grid.contains("SML") and not grid.contains("LRG")
}

test "a later delivery's item joins its page, with the names" {
  var worker = Worker(polos).after(name_the_polos())
  worker.reopen_with("{polos}\nP5,Polo - nvy / MED,nvy,MED,NVY")
  expect worker.words("gi").contains("P5 Polo - nvy / MED Navy · Medium · NVY")
  _ = worker.press("{escape}\r")
  expect worker.pages() == ["Polo: P1 P2 P3 P4 P5"]
  expect worker.saved_picks()["P5"] == ["Navy", "Medium", "NVY"]
}

test "a later item that's spelled as the name is that option, and takes nothing off sale" {
  more = "P5,Polo - NAVY / large,NAVY,large,NVY\nP6,Polo - NAVY / MED,NAVY,MED,NVY"
  var worker = Worker(polos).after(name_the_polos())
  worker.reopen_with("{polos}\n{more}")
  expect worker.press("gl").contains("because it matches P1")
  _ = worker.press("{escape}\r{select(0)}")
  expect worker.saved_picks()["P6"] == ["Navy", "Medium", "NVY"]
  expect worker.app.reports[0].flagged == [] and worker.find("lrg") == ["P1"]
  expect worker.find("nvy medium") == ["P3", "P6"]
}

test "a new heading doesn't get the old one's names, which are there when it comes back" {
  rows = "A,Tee,NVY\nB,Tee,Red\n"
  var worker = Worker("sku,name,color\n{rows}").after("g\r{select(0)}p{rename(0, "Navy")}")
  worker.reopen_with("sku,name,colour\n{rows}")
  expect worker.saved_picks().values() == [["NVY"], ["Red"]]

  worker.reopen_with("sku,name,color\n{rows}")
  expect worker.saved_picks().values() == [["Navy"], ["Red"]]
}

test "a name that another option has makes them one, and the worker is told what that flags" {
  var worker = Worker.with_one_page("sku,color,size\nA,Red,S\nB,Red,M\nC,Blue,L\n")
  screen = worker.words("p\r{rename(0, "m")}")
  expect screen.contains("Another size has that name, so the two are now one option.")
  expect screen.contains("That flags 2 more items.")

  // Nothing that's red is for sale now, so that pick is taken back.
  expect worker.options() == ["Red", "Blue"] and worker.app.reports[0].flagged == [0, 1]
  expect worker.saved_picks()["B"] == ["Red", "m"]
}

test "a name that changes nothing isn't a step" {
  var worker = Worker.with_one_page(polos).after("p{rename(0, each("NVY", " NVY ", "", "(none)"))}")
  expect worker.app.dialog is none and worker.app.history.is_empty()
}

test "a split's new titles use the names, and a later rename leaves them alone" {
  stock = stock_from_table("name,cloth,size,fit Tee,WL,S,Slim Tee,WL,M,Slim Tee,SK,L,Wide")
  var worker = Worker.with_catalog(stock, one_page(stock, "Tee")).resized(100, 30)
  _ = worker.press("{select(0)}p{rename(0, "Wool")}{escape}x\r")
  worker.app.rename_option("cloth", "SK", "Silk")
  expect worker.pages() == ["Tee - Wool: 1 2", "Tee - SK: 3"]
}

test "the names outlast any other change, even removing the only page" {
  var worker = Worker(polos).after(name_the_polos())
  before = copy worker.app.catalog.names
  _ = worker.press(escape + each("m\r", "nOther\r", "r Shirt\r", "\r] ", "x\r", "dg\r"))
  expect worker.app.history.size > 5 and worker.app.catalog.names == before
}

test "u undoes a rename in the preview, even one that's picked, and no other change" {
  var worker = Worker(polos)
  expect not worker.press("g\r{select(0)}p").contains("u undo")
  screen = worker.press("{rename(0, "Navy")}\r{rename(0, "Large")}")
  expect screen.contains("u undo") and worker.press("u").contains("✓ color: Navy")
  expect worker.options() == ["LRG", "SML", "MED"]

  expect worker.press("u").contains("Choose color") and worker.options() == ["NVY", "WHT"]
  expect worker.press("u").contains("4 of 4 items on 1 page")
}

test "a pick isn't taken for one of the choice that a rename puts before it" {
  var worker = Worker.with_one_page("sku,color,trim\nA,NVY,NVY\nB,BLK,WHT\n")
  expect worker.press("p{rename(0, "BLK")}\r").contains("✓ trim: NVY")
  expect not worker.press(each("o\r\x15\r", "u")).contains("✓")
}

test "an option under the title is renamed on every page, and a blank one isn't offered" {
  var worker = Worker("sku,name,color,fit,lid\nA,Tee,NVY,Slim,\nB,Cap,NVY,,\nC,Cap,RED,,")
  screen = worker.press("g\r{select(0)}po")
  expect screen.contains("color: NVY") and screen.contains("fit: Slim")
  expect not screen.contains("lid") and worker.press("\r\x15Navy\r").contains("Navy · Slim")
  expect worker.press("]").contains("Choose color") and worker.options() == ["Navy", "RED"]
  expect worker.press("{rename(0, "")}o").contains("This page has no other option to rename.")
}

test "a name that made two colors one can be taken back after reopening, with or without a choice" {
  count = each(4, 2)
  rows = ["A,Tee,NVY,S", "B,Tee,BLK,S", "C,Tee,NVY,M", "D,Tee,BLK,M"]
  file = "sku,name,color,size\n{rows[..count].join("\n")}"
  var worker = Worker(file).after("g\r{select(0)}p{rename(0, "BLK")}")
  joined = worker.saved_text()

  worker.reopen_with(file)
  expect worker.words("{select(0)}p").contains("o rename other")
  expect worker.press("o").contains("color: BLK") and worker.listed_keys().contains("enter rename")
  _ = worker.press("\r\x15\r")
  expect worker.options() == ["NVY", "BLK"]
  expect worker.saved_picks().size == count and worker.saved_text().contains(`"flagged": []`)

  _ = worker.press("u")
  expect worker.saved_text() == joined and worker.app.reports[0].flagged.size == count
}

table Name | typed: Str {
  blank    | ""
  taken    | "green"
  alike    | "RED"
  fresh    | "Teal"
  size     | "XL"
}

type PreviewStep = pick(row: Place) | unpick | next_page | undo | rename(row: Place, name: Name)

fn check_preview_steps(shop: Shop, steps: [PreviewStep]) {
  var worker = Worker.with_catalog(shop.stock(), shop.catalog()).resized(100, 30)
  for step in steps {
    if worker.app.screen is :sorting { _ = worker.press("{select(0)}p") }
    :preview(page, _, picks) = copy worker.app.screen else panic("it's the preview")
    _ = worker.press(match step {
      :pick(row) => "{home_key}{down.repeat(row)}\r"
      :unpick => left
      :next_page => "]"
      :undo => "u"
      :rename(row, _) => "{home_key}{down.repeat(row)}r"
    })

    if step is :rename(row, name) and worker.app.dialog is not none {
      was = copy worker.app.stock
      choice = copy worker.app.reports[page].survey.choices[picks.size]
      option = choice.options[min(row, choice.options.size - 1)]
      _ = worker.press("\x15{name.typed}\r")
      for id, item in worker.app.stock.items {
        had_option = was.items[id].value(choice.attribute) == option
        expect name is :blank or not had_option or item.value(choice.attribute) == name.typed
      }
    }

    app = worker.app
    expect app.catalog.homes == shop.catalog().homes and app.catalog.pages == shop.catalog().pages
    if app.screen is :preview(now, _, path) {
      expect path.is_empty() or prospect(app.reports[now].survey, path) is :open(_)
    }

    // Someone who opens the saved catalog sees and finds just what the worker does.
    other = App.new(shop.stock(), saved.decode(shop.stock(), worker.saved_text()).catalog)
    expect other.reports == app.reports and other.search_texts == app.search_texts
  }

  while not worker.app.history.is_empty() { worker.app.undo() }
  expect worker.app.stock.value == shop.stock()
}

test "any renames, picks and undos move no item, and leave what's shown and saved alike" (
  shop: Shop,
  seed: u64?,
  steps: List<PreviewStep>,
) {
  check_preview_steps(if seed is some(scatter) { Shop.crowded(scatter) } else { shop }, steps)
}

// Reads down the dialog of other options, and gives this one a blank name.
fn Worker.blank_other(edit self, attribute: Str, option: Str) {
  _ = @press("o")
  var seen = Set<Text>()
  while ui.highlighted_text(@render()) != "{attribute}: {option}" {
    expect seen.add(ui.highlighted_text(@render()))
    _ = @press(down)
  }

  _ = @press("\r\x15\r")
}

// A stock's item, one of its attributes, and the name that its option is given.
type Naming = (u8, Place, Name)

fn check_names_come_off(shop: Shop, namings: [Naming]) {
  if shop.placed.is_empty() { return }

  var first = Worker.with_catalog(shop.stock(), shop.catalog()).resized(100, 30)
  for (item, at, name) in namings {
    option = copy first.app.stock.items[item % shop.placed.size].value(attributes[at])
    if not option.is_empty() { first.app.rename_option(attributes[at], option, name.typed) }
  }

  // She has nothing to undo, as after a reopening.
  supplied = shop.stock()
  var worker = Worker.with_catalog(supplied, first.app.catalog.value).resized(100, 30)
  for id, (_, place) in shop.placed {
    page = place else continue
    for attribute in attributes {
      // The supplier's spelling may itself be another option's name, which takes a second blank.
      for _ in 0..2 {
        shown = copy worker.app.stock.items[id].value(attribute)
        if shown == supplied.items[id].value(attribute) { break }

        _ = worker.press("{select(page)}p")
        worker.blank_other(attribute, shown)
        _ = worker.press(escape)
      }

      expect worker.app.stock.items[id].value(attribute) == supplied.items[id].value(attribute)
    }
  }

  expect worker.app.catalog.pages == shop.catalog().pages
}

test "after any renames, the preview can give each item on a page the supplier's spelling back" (
  shop: Shop,
  seed: u64,
  namings: List<Naming>,
) {
  check_names_come_off(shop, namings)
  check_names_come_off(Shop.crowded(seed), namings)
}
