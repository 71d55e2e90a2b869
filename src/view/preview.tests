// Shopping in the preview. Renaming an option there is in renaming.tests.
import /src/samples { Place, Row, Setup, Shop, attributes, distinct_text, narrow, pans_with, wide }
import ./worker {
  Worker, down, escape, group_pans, group_tees, home_key, left, select, tees_and_pans,
}

test "the preview stops at a dead end, and sells the item that's chosen" {
  var worker = Worker(tees_and_pans).after("{group_tees}{left}{down}p{down}\r")
  expect worker.press("").contains("✓ color: Blue") and worker.press("").contains("✗ S")
  expect worker.press("\r").contains("Dead end: no item is Blue › S.")

  basket = worker.press("{down}\r")
  expect basket.contains("SKU    T-3") and basket.contains("Price  9.50")
  _ = worker.press("\x7f\x7f")
  expect ui.highlighted_text(worker.render()).contains("Blue")
}

test "the preview goes from page to page, and doesn't sell a flagged item" {
  var worker = Worker(tees_and_pans).after("{group_tees}{group_pans}{left}{down}p]")
  expect worker.press("{down}\r").contains("Held back: every item that's 28 cm is flagged.")
  expect worker.press("]").contains("Preview 1 of 2")
  expect worker.press("[{escape}").contains("P-1")
}

test "a page with no choices sells its one item, or nothing if it has two" {
  expect Worker(tees_and_pans).press("/24\rn\r{left}{down}p").contains("SKU    P-1")
  expect Worker(tees_and_pans)
    .press("/28\ran\r{left}{down}p")
    .contains("Nothing tells these apart: P-2, P-3")
}

fn check_shopping(shop: Shop) {
  var worker = Worker.with_catalog(shop.stock(), shop.catalog()).resized(100, 30)
  stock = shop.stock()
  for id, (_, place) in shop.placed {
    page = place else continue
    item = stock.items[id]
    _ = worker.press("{select(page)}p")
    for choice in copy worker.app.reports[page].survey.choices {
      row = choice.options.find(item.value(choice.attribute)) else panic("it's an option")
      _ = worker.press("{home_key}{down.repeat(row)}\r")
    }

    off = shop.setups[page].switched_off
    twins = List.filled_by(stock.items.size, other => other).count(other => {
      other != id and shop.placed[other].1 == place and [0, 1, 2].all(at => {
        off == at or stock.items[other].value(attributes[at]) == item.value(attributes[at])
      })
    })

    // The other panel has the title, which could be any text.
    basket = worker.right_panel().join("\n")
    if twins == 0 {
      expect basket.contains("SKU    {item.sku} ")
    } else {
      expect not basket.contains("SKU    ")
    }

    _ = worker.press(escape)
  }
}

test "picking an item's own values in the preview buys it, unless it has a twin" (shop: Shop) {
  check_shopping(shop)
}

test "twins aren't sold on a page whose title looks like the basket" {
  setups = [Setup { title: "SKU", swaps: [], switched_off: none }; 3]
  twin: (Row, Place?) = ((:green, :green, :green), 2)
  check_shopping(Shop { setups, placed: [twin, twin] })
}

test "every item of a crowded shop is bought or held back" { check_shopping(Shop.crowded(1)) }

test "pans whose lids look the same to a shopper are flagged" {
  lids = each<List<Text>>(
    ["Steel", "(none)", ""],
    ["Steel", "Gla\u{200b}ss", "Glass"],
    ["Steel", "\u{feff}", ""],
  )
  expect Worker.with_one_page(pans_with(lids)).app.reports[0].flagged == [1, 2]
}

table Piece        | written: Str                            | seen: Str {
  nothing          | ""                                      | ""
  word             | "Glass"                                 | "glass"
  capitals         | "GLASS"                                 | "glass"
  space            | " "                                     | ""
  zero_width_space | "\u{200b}"                              | ""
  soft_hyphen      | "\u{ad}"                                | ""
  direction_mark   | "\u{200e}"                              | ""
  control          | "\x1f"                                  | ""
  blank_label      | "(none)"                                | "(none)"
  opening          | "( No"                                  | "(no"
  closing          | "ne )"                                  | "ne)"
  long             | "Tempered with a steam vent and a knob" | "temperedwithasteamventandaknob"
}

// What a shopper can read in the preview's selected row, apart from its remark.
fn Worker.option_seen(edit self) -> Text {
  row = ui.highlighted_text(@render()).replace("held back", "").replace("1 item", "").lower_ascii()
  row.bytes.filter(byte => byte.is_letter() or byte is '(' | ')').utf8_lossy()
}

test "the preview has one option for each value that a shopper can tell from the others" {
  pairs = Piece.all.flat_map(first => Piece.all.map(second => (first, second)))
  values = if each(false, true) { pairs.reversed() } else { pairs }
  file = pans_with(values.map(((first, second)) => "{first.written}{second.written}"))
  var worker = Worker.with_one_page(file).resized(100, 30).after("p")
  var shown = List<Text>()
  for _ in 0..worker.app.reports[0].survey.choices[0].options.size {
    shown.push(worker.option_seen())
    _ = worker.press(down)
  }

  readable = values.map(((first, second)) => "{first.seen}{second.seen}")
  expected = Set.of(readable.filter(value => not value.is_empty())).keys()
  expect shown.size == expected.size and shown.sorted() == expected.sorted()
}

test "the preview shows where two long options differ" {
  start = "Tempered glass with a steam vent and a stay-cool knob in"
  file = pans_with(["{start} black", "{start} white"])
  screen = Worker.with_one_page(file).resized(100, 30).press("p")
  expect screen.contains("black") and screen.contains("white")
}

// Checks a page's sizes as the preview shows them, and as the catalog saves them.
fn check_sizes(supplied: [Str], expected: [Str]) {
  rows = List.filled_by(supplied.size, at => "P-{at},\"{supplied[at]}\"\n").join("")
  var worker = Worker.with_one_page("sku,size\n{rows}")
  _ = worker.press("p")
  for size in expected {
    expect ui.highlighted_text(worker.render()).trim().trim_suffix("1 item").trim() == size
    _ = worker.press(down)
  }

  text = worker.saved_text().words().list().join(" ")
  expect text.contains("\"options\": [ \"{expected.join("\", \"")}\" ]")
}

test "fractions and commas are ordered by their value" {
  check_sizes(
    ["1 1/2 qt", "1 qt", "3/4 qt", "2 qt", "1-1/4 qt"],
    ["3/4 qt", "1 qt", "1-1/4 qt", "1 1/2 qt", "2 qt"],
  )
  check_sizes(["15½", "16", "15", "15 3/4"], ["15", "15½", "15 3/4", "16"])
  check_sizes(["1,5 l", "1,25 l", "1 l", "0,75 l"], ["0,75 l", "1 l", "1,25 l", "1,5 l"])
  check_sizes(["1,000 ml", "750 ml"], ["750 ml", "1,000 ml"])
}

test "a comma after a leading 0 is a decimal point, even before three digits" {
  check_sizes(["1 l", "0,750 l", "0,5 l", "0,125 l"], ["0,125 l", "0,5 l", "0,750 l", "1 l"])
  check_sizes(["1,000 ml", "750 ml", "10,500 ml"], ["750 ml", "1,000 ml", "10,500 ml"])
}

test "any other slash ends a number, and equal numbers keep the supplier's order" {
  check_sizes(["11/2", "6/8", "6", "1/25", "1"], ["1/25", "1", "6/8", "6", "11/2"])
}

test "the smallest and largest clothing sizes are in order" {
  check_sizes(
    ["XX-Large", "6XL", "X-Large", "Small", "XXX-Large", "XX-Small"],
    ["XX-Small", "Small", "X-Large", "XX-Large", "XXX-Large", "6XL"],
  )
}

test "other spellings of clothing sizes are ordered as numbers or words" {
  check_sizes(
    ["X Small", "XXXS", "Large", "1XL", "6XL", "Small"],
    ["Small", "Large", "6XL", "1XL", "X Small", "XXXS"],
  )
}

// Returns the text in the preview's right panel, without its spaces or the ends of its lines.
fn Worker.basket(edit self) -> Text { @right_panel().join("").replace("│", "").replace(" ", "") }

test "the basket shows a long SKU to its last digit, and the price" {
  sku = "ACME-NORTH-2027-SPRING-OXFORD-LONGSLEEVE-NAVY-0001"
  var worker =
    Worker.with_one_page("sku,name,price,color\n{sku},Oxford,39.99,Navy\nB,Oxford,39.99,Red\n")
  _ = worker.press("p\r")
  expect worker.basket() == "OxfordNavySKU{sku}Price39.99"
}

test "the basket cuts nothing while it has room, and a long name doesn't cut the SKU" {
  name = distinct_text(wide, each(3, 60, 1000))
  color = distinct_text(wide + 1000, each(3, 60))
  sku = distinct_text(narrow, each(3, 33, 34, 120))
  price = distinct_text(narrow + 200, each(3, 50))
  var worker = Worker.with_one_page("sku,name,price,color\n{sku},{name},{price},{color}\n")
  _ = worker.press("p")
  basket = worker.basket()
  expect basket.ends_with("SKU{sku}Price{price}")
  expect basket.starts_with(name + color) or name.char_count() == 1000
}
