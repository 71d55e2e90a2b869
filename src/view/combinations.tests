import /src/samples { Crowd, skus_in }
import ./worker { Worker, down, escape, group_pans, group_tees, left, right, tees_and_pans }

test "the grid shows which combinations are missing, and which items clash" {
  var worker = Worker(tees_and_pans).after("{group_tees}{group_pans}{left}{down}\r")
  screen = worker.press("\t{down}")
  expect screen.contains("      S  M") and screen.contains("Red   ●  ●")
  expect screen.contains("Blue  ·  ●") and screen.contains("Dead end after Blue, at size: S")
  expect worker.press(right).contains("Blue  ●")
  expect worker.press("{escape}{left}{down}\r").contains("28 cm could be any of P-2, P-3")
}

test "the grid marks a flagged combination apart from one that's for sale" {
  screen = Worker(tees_and_pans).press("{group_pans}{left}{down}\r")
  expect screen.contains("24 cm  28 cm") and screen.contains("  ●      !")
}

test "the grid heads two long colors in full" {
  file = """
    sku,name,size,color
    T-1,Tee,S,Heather Charcoal Light
    T-2,Tee,S,Heather Charcoal Dark
    T-3,Tee,M,Heather Charcoal Dark
    """
  screen = Worker.with_one_page(file).resized(each(80, 200), 24).press("\r")
  expect screen.contains("Heather Charcoal Light  Heather Charcoal Dark")
}

test "the grid cuts a heading only if its column alone wouldn't fit" {
  label = "r".repeat(each(1, 20, 70))
  lengths = each<List<Int>>([15, 15, 15, 15], [30, 2, 47], [48, 10, 90])
  colors = List.filled_by(lengths.size, at => "{"c".repeat(lengths[at] - 1)}{at}")
  rows = colors.map(color => "{color},{label},{color}\n").join("")
  var worker =
    Worker.with_one_page("sku,size,color\n{rows}other,S,{colors[0]}\n").resized(each(80, 120), 24)
  _ = worker.press("\r\t")
  for color in colors {
    headings = worker.right_panel()[0]

    // A column has a gap of two before it, and the scrollbar is after it.
    fits = color.size + 3 <= worker.panel_width()
    expect headings.contains(color) == fits and headings.contains("…") == not fits
    _ = worker.press(right)
  }
}

test "a row whose sizes are all flagged says so, and names all of its items" {
  sizes = ["XS", "S", "M", "L", "XL", "XXL"]
  reds = sizes.flat_map(size => [1, 2].map(number => ("RED-{size}-{number}", size)))
  rows = reds.map(((sku, size)) => "{sku},Red,{size}") + sizes.map(size => "B-{size},Blue,{size}")
  var worker = Worker.with_one_page("sku,color,size\n{rows.join("\n")}")
  _ = worker.press("\r")
  red = worker.read_all()
  expect red.contains("6 combinations are held back from sale") and not red.contains("No dead end")
  expect reds.all(((sku, _)) => red.contains(sku))

  blue = worker.press("\t{down}")
  expect blue.contains("No dead end in this row.") and not blue.contains("held back")
  expect blue.contains("No combination is missing.")
}

// The table has a row for each color, and a column for each size.
fn check_grid(table: [[Crowd; 3]]) {
  var file = "sku,color,size\n"
  for color, row in table {
    for size, crowd in row {
      for sku in skus_in(color, size, crowd) { file.add("{sku},Color {color},{size} cm\n") }
    }
  }

  sizes = [0, 1, 2].filter(size => table.any(row => row[size] != :missing))
  if sizes.size < 2 { return }

  var worker = Worker.with_one_page(file).after("\r\t")
  for color, row in table {
    if row.all(crowd => crowd == :missing) { continue }

    screen = worker.press("")
    held_back = row.count(crowd => crowd.count > 1)
    is_sound = sizes.all(size => row[size] == :single)
    expect screen.contains("No dead end") == is_sound
    expect screen.contains("held back") == (held_back > 0)
    expect held_back == 0 or screen.contains("! {held_back} combination")

    seen = worker.read_all()
    for size, crowd in row {
      expect skus_in(color, size, crowd).all(sku => seen.contains(sku) == (crowd.count > 1))
    }

    _ = worker.press(down)
  }
}

test "each row of the grid says what's held back, and lets each SKU that clashes be read" (
  table: [[Crowd; 3]; 3],
) {
  check_grid(table)
}

test "all that clash can be read on a page that has one choice, or none" {
  check_grid([[:crowd, :single, :crowd]])

  skus = [0, 1, 2].flat_map(size => skus_in(0, size, :crowd))
  var worker = Worker.with_one_page("sku\n{skus.join("\n")}")
  _ = worker.press("\r")
  seen = worker.read_all()
  expect skus.all(sku => seen.contains(sku))
}
