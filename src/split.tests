import big { Integer }
import ./samples { Row, attributes, stock_of, survey_all, survey_table }
import ./survey { Survey }

fn parts_of(table: Str) -> List<List<Size>> {
  page = survey_table(table)
  divide(page.cells, page.choices.size).map(part => part.flat_map(cell => cell.items))
}

test "shirts and pans are separated, though each comes in two materials" {
  shirts = "S,Cotton M,Cotton L,Cotton S,Linen M,Linen L,Linen"
  expect parts_of("size,material {shirts} 20,Steel 24,Iron 28,Steel 28,Iron")
    == [[0, 1, 2, 3, 4, 5], [6, 7, 8, 9]]
}

test "a page that isn't mostly holes stays whole" {
  expect parts_of("color,size Red,S Blue,M") == [[0, 1]]
}

test "a page that no single cut improves is still divided" {
  // Each option of each choice comes with all three options of the other two.
  table = "a,b,c 0,0,0 0,1,1 0,2,2 1,0,1 1,1,2 1,2,0 2,0,2 2,1,0 2,2,1"
  expect parts_of(table).all(part => part.size <= 2) and parts_of(table).flatten().size == 9
}

test "as pages of their own, the parts have every item once and fewer holes" (rows: List<Row>) {
  stock = stock_of(rows)
  page = survey_all(stock)
  parts = divide(page.cells, page.choices.size).map(part => part.flat_map(cell => cell.items))
  expect parts.flatten().sorted() == List.filled_by(rows.size, item => Size(item))

  var missing = Integer.from_int(0)
  for items in parts {
    part = Survey(stock, items, attributes)
    coverage = Coverage.of(part.cells, part.choices.size)
    expect not coverage.is_mostly_holes and (rows.is_empty() or not items.is_empty())
    missing = missing.add(coverage.missing)
  }

  before = Coverage.of(page.cells, page.choices.size)
  expect missing.compare(before.missing) == if before.is_mostly_holes { -1 } else { 0 }
}

test "a page with more combinations than a float holds is still cut near the middle" {
  var table = List.filled_by(250, column => "c{column}").join(",")
  for row in 0..20 { table.add(" " + List.filled_by(250, _ => "{row}").join(",")) }
  page = survey_table(table)
  expect cut.find(page.cells, page.choices.size)?.options.size == 10
}
