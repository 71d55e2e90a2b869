// Reads the supplier's items from CSV.
import csv
import unicode
import ./stock { Item, Stock }
import ./text_rules { is_blank_key, option_key, tidy }

pub type Problem =
  | no_sku_column
  | repeated_column(name: Text)
  | blank_sku(line: Size)
  | repeated_sku(sku: Text, line: Size, first_line: Size)

pub Problem is Shown {
  fn text(self) -> LogLine {
    match self {
      :no_sku_column => "the first row has to name the columns, and one of them has to be sku"
      :repeated_column(name) => "two columns are named {name}"
      :blank_sku(line) => "line {line} has no SKU"
      :repeated_sku(sku, line, first_line) =>
        "lines {first_line} and {line} both have the SKU {sku}"
    }
  }
}

// Every column is an attribute, apart from sku, name and price.
pub fn parse(text: Str) -> Stock {
  separator = csv.guess_separator(text)

  // Suppliers write sizes such as 12" without quoting the cell.
  repaired = csv.repair(text, separator, csv.Leniency { quotes: :allow_bare, allow_lone_cr: true })
  var reader = csv.named_reader(repaired, separator)
  columns = column_names(reader.names)
  if not columns.has("sku") { fail Problem.no_sku_column }

  var items = List<Item>(), sku_lines = Map<Text, Size>(), spellings = Spellings {}
  while reader.next() {
    invariant items.all_distinct(item => item.sku)
    invariant every item in items { sku_lines.has(item.sku) and item.replaced.is_empty() }

    if reader.row.all(cell => tidy(cell).is_empty()) { continue }

    item = read_item(columns, reader.row, edit spellings)
    if item.sku.is_empty() { fail Problem.blank_sku(reader.line) }
    if sku_lines.get(item.sku) is some(first_line) {
      fail Problem.repeated_sku(item.sku, reader.line, first_line)
    }

    sku_lines[item.sku] = reader.line
    items.push(item)
  }

  attributes = columns.filter(column => column is not "sku" | "name" | "price")
  Stock(attributes, items, spellings.by_option)
}

fn column_names(header: [Text]) -> List<Text> {
  claim if succeeds { result.all_distinct(name => name) }

  var names = List<Text>()
  for index, heading in header {
    key = unicode.name_key(tidy(heading))
    name = if key.is_empty() { "column {index + 1}" } else { key }
    if names.has(name) { fail Problem.repeated_column(name) }
    names.push(name)
  }

  names
}

fn read_item(columns: [Text], row: [Text], edit spellings: Spellings) -> Item {
  var item = Item { sku: "" }
  for index, cell in row {
    match columns[index] {
      "sku" => item.sku = unicode.trim(cell)
      "name" => item.name = tidy(cell)
      "price" => item.price = tidy(cell)
      attribute => item.values[attribute] = spellings.first_of(attribute, tidy(cell))
    }
  }

  item
}

// A shopper would take "Navy" and "NAVY" for one color, so each value keeps its first spelling.
type Spellings {
  by_key: Map<(Text, Text), Text> = Map(),
  by_option: Map<(Text, Text), Set<Text>> = Map(),
}

fn Spellings.first_of(edit self, attribute: Str, value: Str) -> Text {
  key = option_key(value)
  option: Text = if is_blank_key(key) { "" } else { @by_key.get_or_insert((attribute, key), value) }

  @by_option.get_or_insert((attribute, option), Set()).add(value)
  option
}
