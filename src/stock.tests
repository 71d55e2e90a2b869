test "each column but sku, name and price is an attribute" {
  stock = Stock.from_csv("Color, SKU ,Name,Price,Size\nRed,T-1,Tee,9.50,\n")
  expect stock.attributes == ["color", "size"]
  [item] = stock.items else panic("there's one row")
  expect (item.sku, item.name, item.price) == ("T-1", "Tee", "9.50")
  expect item.value("color") == "Red" and item.value("size") == ""
}

test "values that differ only in case or spacing are one value" {
  stock = Stock.from_csv("sku,color,trim\n1,Navy Blue,NAVY BLUE\n2, navy  blue ,Navy Blue\n")
  expect stock.items.all(item => item.value("color") == "Navy Blue")
  expect stock.items.all(item => item.value("trim") == "NAVY BLUE")
}

test "a spreadsheet's export is read, with its mark, semicolons, inches and empty rows" {
  stock = Stock.from_csv("\u{feff}sku;size;\r\nP-1;12\";new\r\n;;\r\n")
  expect stock.attributes == ["size", "column 3"]
  expect stock.items.size == 1 and stock.items[0].value("size") == `12"`
}

test "a file whose items can't be identified is refused" {
  expect Stock.from_csv("") fails Problem.no_sku_column
  expect Stock.from_csv("name,color\nTee,Red\n") fails Problem.no_sku_column
  expect Stock.from_csv("sku,Color,color\n") fails Problem.repeated_column("color")
  expect Stock.from_csv("sku,color\n1,Red\n ,Blue\n") fails Problem.blank_sku(3)
  expect Stock.from_csv("sku,color\n1,Red\n2,Red\n1 ,Blue\n") fails Problem.repeated_sku("1", 4, 2)
  expect Stock.from_csv("sku,color\n1,Red,Blue\n") fails csv.ParseError { line: 2, .. }
}

test "any text is either refused or gives each item its own SKU" (rows: Text) {
  stock = Stock.from_csv("sku,color\n{rows}") catch _ { return }
  expect Set.of(stock.items.map(item => item.sku)).size == stock.items.size
}

test "a title is the words that the names begin with" {
  stock = Stock.from_csv("sku,name\n1,Oxford Shirt - Red\n2,OXFORD shirt - Rose\n3,Wok\n")
  expect stock.shared_name([0, 1]) == "Oxford Shirt"
  expect stock.shared_name([0, 2]) == "" and stock.shared_name([]) == ""
}
