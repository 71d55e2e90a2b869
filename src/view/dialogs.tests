import /src/samples { one_page, stock_from_table }
import ./worker { Worker, down, end_key, escape, home_key, left, select, tees_and_pans }

test "a page needs a title and an item" {
  expect Worker(tees_and_pans).after("an \r{escape}").pages() == []
  expect Worker(tees_and_pans).after("/nothing\r").press("n").contains("There's no item to move.")
  expect Worker(tees_and_pans).press("m\r").contains("There are no pages yet.")
}

test "a long list of pages to move to shows 12, and scrolls to the rest" {
  rows = List.filled_by(16, at => "S{at + 1},P{at + 1}")
  var worker = Worker("sku,name\n{rows.join("\n")}").after("g{end_key} \r")
  expect worker.app.catalog.items_on(none) == [15]

  screen = worker.words("m")
  expect (every at in 1..=12 { screen.contains("│ P{at} ") }) and not screen.contains("│ P13 ")
  expect screen.contains("│ P1 ┃ │")
  expect worker.press("{end_key}\r").contains("Moved 1 item to P15.")
}

test "each long list of attributes scrolls, and acts on the row that's selected" {
  columns = List.filled_by(15, at => "a{at + 1}").join(",")
  shared = "x,".repeat(14)
  var worker = Worker("sku,name,{columns}\nA,Tee,{shared}Red\nB,Tee,{shared}Blue\n")
  grouped = worker.press("gb{end_key}\r")
  expect grouped.contains("Grouped by a15") and grouped.contains("2 new pages")
  expect worker.press("b{home_key}\r").contains("Grouped by name")

  switched = worker.words("a{end_key} \r")
  expect switched.contains("switched off: a15") and switched.contains("1 new page,")
  expect switched.contains("Tee new 2 0 2")

  others = worker.press("\r{select(0)}po")
  expect (every at in 1..=12 { others.contains("a{at}: x") }) and not others.contains("a13")
  expect worker.press("{end_key}\r").contains("Rename this a14 on every page")
}

test "a page that's mostly holes is offered a split, which can be declined, taken and undone" {
  var worker = Worker(tees_and_pans).after("anAll\r{left}{down}")
  expect worker.press("").contains("Press x to split it.")
  expect worker.press("x").contains("All 6 items are kept, on 2 pages.")
  expect worker.press("").contains("from 19 to 1.")

  _ = worker.press("{escape}")
  expect worker.pages() == ["All: T-1 T-2 T-3 P-1 P-2 P-3"]
  expect worker.press("x\r").contains("Split All into 2 pages.")
  expect worker.pages() == ["Tee: T-1 T-2 T-3", "Pan: P-1 P-2 P-3"]
  expect worker.press("x").contains("Only a page that's mostly holes")
  _ = worker.press("u")
  expect worker.pages() == ["All: T-1 T-2 T-3 P-1 P-2 P-3"]
}

test "a split's offer gives the missing combinations of all of its pages together" {
  stock = stock_from_table("color,size Red,S Red,M Blue,M Gray,20 Gray,24 Tan,24")
  var worker = Worker.with_catalog(stock, one_page(stock, "All")).resized(100, 30)
  expect worker.press("{select(0)}x").contains("from 10 to 2.")
}

// Six tees are named by this form. Checks the titles that n offers for the navy ones, and that a
// split of all six saves.
fn check_tee_titles(form: Str, navy_title: Str) {
  colors = ["NVY", "NVY", "RED", "RED", "WHT", "WHT"]
  sizes = ["XS", "S", "M", "L", "XL", "XXL"]
  rows = List.filled_by(6, at => {
    name = form.replace("COLOR", colors[at]).replace("SIZE", sizes[at])
    "{"ABCDEF"[at..at + 1]},\"{name}\",{colors[at]},{sizes[at]}"
  })

  file = "sku,name,color,size\n{rows.join("\n")}"
  var worker = Worker(file)
  expect worker.words("  n").contains("│ {navy_title} │")
  _ = worker.press("{escape}{escape}g\r{select(0)}x\r")
  worker.reopen_with(file)
  expect worker.pages() == ["{navy_title}: A B", "Tee: C D E F"]
}

test "n and x leave no long dash at a title's end" {
  check_tee_titles("Tee – COLOR – SIZE", "Tee – NVY")
}

test "n and x close the bracket that a title is cut inside" {
  check_tee_titles("Tee (COLOR, SIZE)", "Tee (NVY)")
}
