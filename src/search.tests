// Searches, as the worker types them on the first screen.
import ./samples { pans_with }
import ./view/worker { Worker, escape, tees_and_pans }

test "a search needs every word, in any field, and its letters aren't shortcuts" {
  var worker = Worker(tees_and_pans).after("/STEEL 28")
  expect worker.app.listed_items() == [4, 5]
  _ = worker.press("q{escape}")
  expect worker.app.listed_items().size == 6 and not worker.session.has_quit()
}

test "a search finds an option whose first spelling has an invisible character" {
  var worker = Worker.with_one_page(pans_with(["Gla\u{ad}ss", "Glass", "Steel"]))
  _ = worker.press("/glass")
  expect worker.app.listed_items() == [0, 1]
}

const respelled_file = """
  sku,name,size,color
  PAN-024,Pan,24cm,Navy Blue
  PAN-025,Pan,24 cm,Red
  PAN-028,Pan,28 cm,NavyBlue
  PAN-029,Pan,28cm,Red
  TS_1,V-Neck T-Shirt,M,Black/White
  """

test "each of the supplier's spellings of an option finds all of its items" {
  var worker = Worker(respelled_file)
  for query in ["24 cm", "24cm"] { expect worker.find(query) == ["PAN-024", "PAN-025"] }
  for query in ["28cm", "28 cm"] { expect worker.find(query) == ["PAN-028", "PAN-029"] }
  for query in ["navyblue", "navy blue"] { expect worker.find(query) == ["PAN-024", "PAN-028"] }
  expect worker.find("28cm red") == ["PAN-029"]
}

test "a word also starts after a hyphen, a slash or an underscore" {
  var worker = Worker(respelled_file)
  for query in ["024", "pan-024"] { expect worker.find(query) == ["PAN-024"] }
  for query in ["shirt", "t-shirt", "white", "1"] { expect worker.find(query) == ["TS_1"] }
  expect worker.find("hirt") == []
}

test "no word starts just after a bracket or a comma" {
  var worker = Worker("""
    sku,name,color
    A,Kids Tee,Navy
    B,Tee (Kids),Blue (Navy)
    C,"Tee,Kids",Red
    """)
  expect worker.find("kids") == ["A"] and worker.find("navy") == ["A"]
  expect worker.find("(kids") == ["B"]
}

// Values as a supplier might write them. Those with the same `option` are one option.
table Spelling | written: Str       | readable: Str      | option: Str {
  closed       | "24cm"             | "24cm"             | "24"
  spaced       | "24 cm"            | "24 cm"            | "24"
  odd          | "24\u{a0}C M"      | "24 c m"           | "24"
  hyphenated   | "Off-White/Red_1"  | "off-white/red_1"  | "white"
  loose        | "Off- White/Red_1" | "off- white/red_1" | "white"
  soft         | "Ré\u{ad}d"        | "réd"              | "red"
  empty        | ""                 | ""                 | ""
  called_none  | "(None)"           | "(none)"           | ""
}

fn has_word_starting(text: Str, typed: Str) -> Bool {
  [" ", "-", "/", "_"].any(before => " {text}".contains("{before}{typed}"))
}

fn check_searches(rows: [[Spelling; 2]]) {
  lines =
    List.filled_by(rows.size, at => "P-{at},Pan/Wok,{rows[at][0].written},{rows[at][1].written}")
  var worker = Worker("sku,name,size,lid\n{lines.join("\n")}")
  texts = List.filled_by(rows.size, at => {
    spellings = [0, 1].flat_map(column => {
      rows.map(row => row[column]).filter(other => other.option == rows[at][column].option)
    })

    "p-{at} pan/wok {spellings.map(spelling => spelling.readable).join(" ")}"
  })

  others = ["wok 1", "p-1", "white/r", "red_1", "off-", "hite", "4cm", "m", "-white", "white-red"]
  queries = Spelling.all.map(spelling => (spelling.written, spelling.readable))
    + others.map(query => (query, query))
  for (typed, readable) in queries {
    expected = List
      .filled_by(rows.size, at => at)
      .filter(at => readable.words().all(word => has_word_starting(texts[at], word)))
    expect worker.find(typed) == expected.map(at => "P-{at}")
  }
}

test "a search lists exactly the items that have its words, however an option was spelled" (
  rows: List<[Spelling; 2]>,
) {
  check_searches(rows)
}

test "two spellings find each other's items only if they're one option in one column" {
  (first, second) = (each(Spelling.all), each(Spelling.all))
  check_searches([[first, :soft], [second, :soft], [:soft, second]])
}
