import ./samples { stock_from_csv }

test "each column but sku, name and price is an attribute" {
  stock = parse("Color, SKU ,Name,Price,Size\nRed,T-1,Tee,9.50,\n")
  expect stock.attributes == ["color", "size"]
  [item] = stock.items else panic("there's one row")
  expect (item.sku, item.name, item.price) == ("T-1", "Tee", "9.50")
  expect item.value("color") == "Red" and item.value("size") == ""
}

test "values that differ only in case or spacing are one value" {
  stock = parse("sku,color,trim\n1,Navy Blue,NAVY BLUE\n2, navy  blue ,Navy Blue\n")
  expect stock.items.all(item => item.value("color") == "Navy Blue")
  expect stock.items.all(item => item.value("trim") == "NAVY BLUE")
}

fn options_read(values: [Text]) -> List<Text> {
  rows = List.filled_by(values.size, at => "{at},{values[at]}\n").join("")
  stock = stock_from_csv("sku,size\n{rows}")
  stock.items.map(item => copy item.value("size"))
}

test "a space that's left out makes no new option, unless it was between two digits" {
  expect options_read(["24cm", "24 cm", "24\u{a0}CM"]) == ["24cm", "24cm", "24cm"]
  expect options_read(["10 x 20", "10x20", "Off White", "offwhite"])
    == ["10 x 20", "10 x 20", "Off White", "Off White"]
  expect options_read(["1 1/2", "11/2", "1  1 / 2"]) == ["1 1/2", "11/2", "1 1/2"]
}

// The pieces of a value, apart from its case and spacing. With a gap between them, two numbers
// aren't one number.
type Piece = letter | other_letter | one | eleven | slash
type Gap = nothing | space | spaces | no_break_space
type Spelling { before: Gap, is_upper: Bool }

fn spelled(pieces: [(Piece, Spelling)]) -> Text {
  var text = ""
  for at, (piece, spelling) in pieces {
    follows_number = at > 0 and pieces[at - 1].0 is :one | :eleven
    text.add(match spelling.before {
      :nothing => if follows_number and piece is :one | :eleven { " " } else { "" }
      :space => " "
      :spaces => " \t "
      :no_break_space => "\u{a0}"
    })

    text.add(match piece {
      :letter => if spelling.is_upper { "X" } else { "x" }
      :other_letter => if spelling.is_upper { "É" } else { "é" }
      :one => "1"
      :eleven => "11"
      :slash => "/"
    })
  }

  text
}

test "two values are one option exactly when they differ only in case or spacing" (
  pieces: List<(Piece, Spelling, Spelling)>,
  other: List<(Piece, Spelling)>,
) {
  first = spelled(pieces.map(each => (each.0, each.1)))
  options = options_read([first, spelled(pieces.map(each => (each.0, each.2))), spelled(other)])
  expect options[0] == tidy(first) and options[1] == options[0]
  expect (options[2] == options[0]) == (other.map(each => each.0) == pieces.map(each => each.0))
}

test "a spreadsheet's export is read, with its mark, semicolons, inches and empty rows" {
  stock = parse("\u{feff}sku;size;\r\nP-1;12\";new\r\n;;\r\n")
  expect stock.attributes == ["size", "column 3"]
  expect stock.items.size == 1 and stock.items[0].value("size") == `12"`
}

test "a file whose items can't be identified is refused" {
  expect parse("") fails Problem.no_sku_column
  expect parse("name,color\nTee,Red\n") fails Problem.no_sku_column
  expect parse("sku,Color,color\n") fails Problem.repeated_column("color")
  expect parse("sku,color\n1,Red\n ,Blue\n") fails Problem.blank_sku(3)
  expect parse("sku,color\n1,Red\n2,Red\n1 ,Blue\n") fails Problem.repeated_sku("1", 4, 2)
  expect parse("sku,color\n1,Red,Blue\n") fails csv.ParseError { line: 2, .. }
}

test "any text is either refused or gives each item its own SKU" (rows: Text) {
  stock = parse("sku,color\n{rows}") catch _ { return }
  expect Set.of(stock.items.map(item => item.sku)).size == stock.items.size
}

test "SKUs that differ in case or inner spacing are different items" {
  stock = parse("sku\n a 1\nA 1\na  1\na1\n")
  expect stock.items.map(item => item.sku) == ["a 1", "A 1", "a  1", "a1"]
}

table Awkward | cell: Str {
  blank       | ""
  word        | "Red"
  comma       | "1,5 l"
  semicolon   | "a;b"
  inches      | `12"`
  quoted      | `"Max"`
  accented    | "Écru"
}

test "each row that a spreadsheet writes is an item, with its own values" (
  rows: List<(Awkward, Awkward, Awkward, Awkward)>,
  uses_semicolons: Bool,
  uses_crlf: Bool,
) {
  separator = if uses_semicolons { ";" } else { "," }
  var lines: List<Text> = [["name", "size", "sku", "price", "color"].join(separator)]
  for at, (name, size, price, color) in rows {
    cells: List<Text> = [name.cell, size.cell, "S-{at}", price.cell, color.cell]
    lines.push(cells.map(cell => "\"{cell.replace(`"`, `""`)}\"").join(separator))
  }

  stock = parse(lines.join(if uses_crlf { "\r\n" } else { "\n" }))
  expect stock.attributes == ["size", "color"] and stock.items.size == rows.size
  for at, (name, size, price, color) in rows {
    item = stock.items[at]
    expect item.sku == "S-{at}" and item.name == name.cell and item.price == price.cell
    expect item.value("size") == size.cell and item.value("color") == color.cell
  }
}
