import ./samples { Row, attributes, stock_from_csv, stock_of, survey_all, survey_table }

test "only the attributes that vary are choices, and a blank is an option" {
  page = survey_table("color,material,size Red,Cotton,L Red,Cotton,S ,Cotton,S")
  expect page.choices == [
    Choice { attribute: "color", options: ["Red", ""] },
    Choice { attribute: "size", options: ["S", "L"] },
  ]
}

test "items with the same choices are flagged, even if the page has no choices" {
  expect survey_table("color Red Blue RED").flagged_items() == [0, 2]
  expect survey_table("color Red Red").flagged_items() == [0, 1]
  expect survey_table("color Red").flagged_items() == []
}

test "pans that differ only in the spacing of their size are flagged" {
  page = survey_all(stock_from_csv("sku,size\nA,24 cm\nB,28cm\nC,24cm\n"))
  expect page.choices[0].options == ["24 cm", "28cm"] and page.flagged_items() == [0, 2]
}

test "an attribute that isn't asked about can't tell items apart" {
  stock = stock_of([(:red, :red, :red), (:red, :blue, :red), (:green, :red, :red)])
  expect survey_all(stock).flagged_items() == []
  expect Survey(stock, [0, 1, 2], ["body", "logo"]).flagged_items() == [0, 1]
}

test "an item is flagged exactly when another has all of its values" (rows: List<Row>) {
  page = survey_all(stock_of(rows))
  flagged = page.flagged_items()
  for item, row in rows {
    expect flagged.has(item) == (rows.count(other => other == row) > 1)
  }

  expect page.cells.sum(cell => cell.items.size) == rows.size
}

test "a choice that follows from the others is redundant" {
  page = survey_table("color,size,weight Red,S,90 Red,M,110 Blue,S,90 Blue,M,110 Blue,L,110")
  expect page.redundant_choices() == ["weight"]
}

test "a choice that only separates flagged items is still needed" {
  expect survey_table("color Red Red Blue Blue").redundant_choices() == []
}

test "a choice is redundant exactly when no two items differ in it alone" (rows: List<Row>) {
  stock = stock_of(rows)
  page = survey_all(stock)
  for choice in page.choices {
    others = attributes.filter(attribute => attribute != choice.attribute)
    is_needed = stock.items.any(a => stock.items.any(b => {
      a.value(choice.attribute) != b.value(choice.attribute)
        and others.all(other => a.value(other) == b.value(other))
    }))

    expect page.redundant_choices().has(choice.attribute) == not is_needed
    if not is_needed {
      without = Survey(stock, List.filled_by(rows.size, item => Size(item)), others)
      expect without.flagged_items() == page.flagged_items()
    }
  }
}

test "a size keeps its place if the supplier first writes it with a space" {
  page = survey_all(stock_from_csv("sku,size\nA,2 XL\nB,XL\nC,2XL\nD,3XL\n"))
  expect page.choices[0].options == ["XL", "2 XL", "3XL"]
}

// Returns the rows of a stock that has these sizes, in the order that shoppers see them.
fn rows_by_option(sizes: [Text]) -> List<Size?> {
  rows = List.filled_by(sizes.size, at => "{at},{sizes[at]}\n").join("")
  stock = stock_from_csv("sku,size\n{rows}")
  survey_all(stock).choices[0].options
    .map(option => stock.items.find_where(item => item.value("size") == option))
}

test "the order of the options doesn't depend on their case, spacing or invisible characters" {
  sizes: List<Text> = ["Wide", "9cm", "3XL", "8.5cm", "2XL", "Extra Large", "x-small", "Medium"]
  row = each(0..sizes.size)
  (at, gap) = (each(0..=sizes[row].size), each("", " ", "\u{a0}", "\u{200b}"))
  var respelled = copy sizes
  respelled[row] = "{sizes[row][..at]}{gap}{sizes[row][at..]}".upper_ascii()
  expect rows_by_option(respelled) == rows_by_option(sizes)
}
