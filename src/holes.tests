import ./samples { Row, Value, stock_of, survey_all, survey_table }
import ./survey { Survey }

fn coverage(page: Survey) -> Coverage { Coverage.of(page.cells, page.choices.size) }

test "a page is mostly holes only if more than half of it is missing" {
  half = coverage(survey_table("color,size Red,S Blue,M Blue,M"))
  expect half.missing.to_int() == 2 and not half.is_mostly_holes
  diagonal = coverage(survey_table("color,size Red,S Blue,M Green,L"))
  expect diagonal.missing.to_int() == 6 and diagonal.is_mostly_holes
}

test "an empty page and a page of one item have no holes" {
  expect coverage(survey_table("color")).missing.is_zero()
  expect coverage(survey_table("color Red")).missing.is_zero()
}

test "a count that needs more than 64 bits is exact" {
  var table = List.filled_by(20, column => "c{column}").join(",")
  for row in 0..10 { table.add(" " + List.filled_by(20, _ => "{row}").join(",")) }
  expect coverage(survey_table(table)).missing.decimal() == "99999999999999999990"
}

test "the count agrees with trying every combination" (rows: List<Row>) {
  var missing = 0
  for body in Value.all.filter(value => rows.any(row => row.0 == value)) {
    for trim in Value.all.filter(value => rows.any(row => row.1 == value)) {
      for logo in Value.all.filter(value => rows.any(row => row.2 == value)) {
        if not rows.has((body, trim, logo)) { missing += 1 }
      }
    }
  }

  expect coverage(survey_all(stock_of(rows))).missing.to_int() == missing
}
