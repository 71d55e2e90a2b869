import /src/samples { Place, Shop, distinct_text, narrow, wide }
import ./worker {
  Worker, down, escape, group_pans, group_tees, home_key, left, right, select, tees_and_pans,
}

test "a supplier's file with no items can be browsed" {
  expect Worker("sku\n").press(" a\r{down}m").contains("There's no item to move.")
}

test "every key of a selected page is listed at 80 by 24" {
  keys = Worker(tees_and_pans).press("{group_tees}{select(0)}")
  expect ["/ find", "g gather", "d remove page", "q quit"].all(key => keys.contains(key))
}

test "the list of pages marks those that have holes or flagged items" {
  words = Worker(tees_and_pans).words("{group_tees}{group_pans}")
  expect words.contains("Tee ○ 3") and words.contains("Pan ! 3")
  expect Worker(tees_and_pans).words("anAll\r").contains("All ! ○○ 6")
}

test "a page shows its choices, its holes and its flagged items" {
  var worker = Worker(tees_and_pans).after("{group_tees}{group_pans}")
  tees = worker.press("{left}{down}")
  expect tees.contains("Choices: color (2) › size (2)")
  expect tees.contains("○ 1 of 4 combinations missing") and not tees.contains("can't tell")

  pans = worker.press(down)
  expect pans.contains("No combination is missing.") and pans.contains("can't tell 2 items apart")
  expect pans.contains("!P-2") and pans.contains("!P-3") and not pans.contains("!P-1")
}

const oxford_skus: List<Text> = ["NORTHWIND-OXFORD-NAVY-M-2026", "NORTHWIND-OXFORD-NAVY-M-2027"]

test "two flagged items whose long SKUs differ only at the end can be told apart" {
  file = "sku,name,color,size\n{oxford_skus.map(sku => "{sku},Oxford Shirt,Navy,M\n").join("")}"
  var worker = Worker.with_one_page(file)
  expect worker.press("").contains(oxford_skus[0]) and worker.press(down).contains(oxford_skus[1])
  expect worker.find("2026") == [oxford_skus[0]]

  screen = Worker.with_one_page(file).resized(200, 24).press("")
  for sku in oxford_skus { expect screen.contains("!{sku} Oxford Shirt Navy · M") }
}

test "two flagged items can be told apart by their prices" {
  file = "sku,name,price,color\nA,Tee,9.99,Red\nB,Tee,24.99,Red\nC,Tee,,Blue\n"
  var worker = Worker(file).after("g\r{select(0)}")
  for price in ["9.99", "24.99"] {
    expect worker.press("").contains("Price {price}")
    expect worker.press("i").contains("price: {price}")
    _ = worker.press(escape + down)
  }

  seen = worker.read_all().lower_ascii()
  expect seen.contains("sku: c") and not seen.contains("price") and not seen.contains(".99")
  expect worker.app.reports[0].flagged == [0, 1]
}

test "the list cuts a row only if it has no room for it" (
  lengths: (u8, u8, u8),
  width: u8,
  has_seen_longer: Bool,
) {
  (sku, name, color) =
    ("S".repeat(lengths.0 % 60 + 1), "n".repeat(lengths.1 % 60), "c".repeat(lengths.2 % 60))
  file = "sku,name,color\n{"X".repeat(90)},{"x".repeat(90)},x\n{sku},{name},{color}\n"
  var worker = Worker.with_one_page(file).resized(80 + Int(width), 24)
  if not has_seen_longer { _ = worker.press("m\r") }
  _ = worker.press("/s\r")

  // Each column has room for its title too. There's a mark, a flag, two gaps and a scrollbar.
  needed = max(sku.size, 3) + max(name.size, 4) + color.size + 5
  if needed <= worker.panel_width() {
    expect ui.highlighted_text(worker.render()).words().list()
      == "{sku} {name} {color}".words().list()
  }
}

test "at 80 by 24, all of the item under the cursor can be read, however long it is" {
  sku = distinct_text(narrow, each(5, 28, 200))
  name = distinct_text(narrow + 200, each(0, 30, 200))
  color = distinct_text(wide, each(2, 30, 1500))
  var worker =
    Worker.with_one_page("sku,name,color,size\nA,Tee,Red,S\n{sku},{name},{color},Petite\n")
  _ = worker.press(down)
  seen = worker.read_all()
  expect Set.of(seen.char_list()).has_all(Set.of((sku + name + color).char_list()))
  expect seen.contains("Petite")
}

test "each cell of an item's row can be read, and its price is below the list whatever is long" {
  columns = ["sku", "name", "price", "color", "size"]
  (long, length) = (each(0..columns.size), each(6, 400))
  row = List.filled_by(columns.size, at => {
    distinct_text(wide + 400 * at, if at == long { length } else { 6 })
  })

  var worker = Worker.with_one_page("{columns.join(",")}\n{row.join(",")}")
  expect worker.press("").contains(row[2].first_bytes(18))
  expect Set.of(worker.read_all().char_list()).has_all(Set.of(row.join("").char_list()))
}

test "the items that a search finds can be put on a page that's named after them" {
  var worker = Worker(tees_and_pans).after(group_tees)
  expect worker.pages() == ["Tee: T-1 T-2 T-3"]

  screen = worker.press("")
  expect screen.contains("Moved 3 items to Tee.") and screen.contains("3 of 6 items on 1 page")
  expect screen.contains("P-1") and not screen.contains("T-1")
}

test "marks add up over several searches" {
  expect Worker(tees_and_pans).after("/blue\r {escape}/24\r nMixed\r").pages() == ["Mixed: T-3 P-1"]
}

test "unmarking all that a search lists keeps the other marks" {
  expect Worker(tees_and_pans).after("a/pan\ran\r").pages() == ["Tee: T-1 T-2 T-3"]
}

test "marks are dropped when another page is listed" {
  expect Worker(tees_and_pans).after("{group_tees}a{left}{down}").app.marked.is_empty()
}

test "with nothing marked, the item under the cursor is moved" {
  var worker = Worker(tees_and_pans).after("{group_tees}{down}m\r")
  expect worker.pages() == ["Tee: T-1 T-2 T-3 P-2"]
  expect worker.press("{left}{down}{right}m\r").contains("Took 1 item off the page.")
  expect worker.pages() == ["Tee: T-2 T-3 P-2"]
}

test "moving one of two flagged items away clears the flag, and undo brings it back" {
  var worker = Worker(tees_and_pans).after("{group_pans}{left}{down}{right}{down}")
  expect not worker.press("m\r").contains("can't tell")
  expect worker.press("u").contains("can't tell 2 items apart")
}

data Move { from: Place?, rows: Set<Place>, to: Place? }

fn check_moves(shop: Shop, moves: [Move]) {
  var worker = Worker.with_catalog(shop.stock(), shop.catalog()).resized(100, 30)
  var homes = shop.placed.map(entry => entry.1)
  for move in moves {
    listed = List.filled_by(homes.size, item => item).filter(item => homes[item] == move.from)
    rows = move.rows.keys().filter(row => row < listed.size)
    if rows.is_empty() or move.from == move.to { continue }

    marks = rows.map(row => "{home_key}{down.repeat(row)} ").join("")
    places: List<Place?> = [0, 1, 2, none]
    target = places.filter(place => place != move.from).find(move.to) else panic("it's a place")
    _ = worker.press("{select(move.from)}{marks}m{down.repeat(target)}\r")

    for row in rows { homes[listed[row]] = move.to }
    expect worker.app.catalog.homes == homes.map(home => home.map(page => Size(page)))
  }
}

test "the keys move the items that were marked to the page that was chosen, and no others" (
  shop: Shop,
  moves: List<Move>,
) {
  check_moves(shop, moves)
}

test "items can be moved from any list to any other" {
  places: List<Place?> = [0, 1, 2, none]
  moves = places.flat_map(from => places.map(to => Move { from, rows: Set.of([Place(2), 0]), to }))
  check_moves(Shop.crowded(1), moves)
}

test "a page can be renamed, and removed without losing its items" {
  var worker = Worker(tees_and_pans).after("{group_tees}{group_pans}{left}{down}r  Shirt \r")
  expect worker.pages() == ["Tee Shirt: T-1 T-2 T-3", "Pan: P-1 P-2 P-3"]
  expect worker.press("d").contains("Removed Tee Shirt")
  expect worker.pages() == ["Pan: P-1 P-2 P-3"] and worker.app.listed_items() == [0, 1, 2]
}
