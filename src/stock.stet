// The supplier's items, and how they're read from CSV.
part proofs/stock

import csv
import unicode
import ./names { Glossary, Names, name_from }
import ./title
import ./text_rules { is_blank_key, option_key, tidy }

// An item's position in the supplier's list.
pub type ItemId = Size

pub data Item {
  sku: Text,
  name: Text = "",
  price: Text = "",
  // Each attribute's option, as shoppers see it.
  values: Map<Text, Text> = Map(),
  // The supplier's own option, for each attribute where a name has taken its place.
  replaced: Map<Text, Text> = Map(),
}

pub type Stock {
  pub readonly attributes: List<Text>,
  pub readonly items: List<Item>,
  // For each attribute and each of the supplier's options, every way that the file writes it.
  pub readonly spellings: Map<(Text, Text), Set<Text>>,
  // The names that the items' options go by.
  pub readonly names: Names = Names {},
}
  // No attribute is named twice, and a SKU identifies one item.
  claim @attributes.all_distinct(attribute => attribute)
  claim @items.all_distinct(item => item.sku)
  // Every option goes by the name that it was given.
  claim go_by(@items, @names)

spec fn go_by(items: [Item], names: Names) -> Bool {
  opaque
  every item in items { item.goes_by(names) }
}

spec fn Item.goes_by(self, names: Names) -> Bool {
  every attribute, shown in @values { names.shows(attribute, @supplied(attribute), shown) }
}

// The two differ only in what their options are called.
pub spec fn Stock.has_items_of(self, other: Stock) -> Bool {
  @attributes == other.attributes
    and @items.size == other.items.size
    and every id, item in @items { item.is_same_as(other.items[id]) }
}

spec fn Item.is_same_as(self, other: Item) -> Bool {
  (@sku, @name, @price) == (other.sku, other.name, other.price)
    and (every attribute, _ in @values { other.values.has(attribute) })
    and every attribute, _ in other.values {
      @values.has(attribute) and @supplied(attribute) == other.supplied(attribute)
    }
}

// An attribute that the supplier left blank, such as a pan's sleeve length, has the value "".
pub fn Item.value(self, attribute: Str) -> Str { @values.get(attribute) else "" }

// Returns the option as the supplier has it, whatever name it has been given.
pub fn Item.supplied(self, attribute: Str) -> Str {
  @replaced.get(attribute) else @value(attribute)
}

// Returns the same items, with these names in place of any that their options had.
pub fn Stock.renamed(self, names: Names) -> Stock {
  claim identical(result.names, names) and result.has_items_of(self)

  glossary = Glossary(names)
  items = @items.map(item => item.renamed(glossary))
  Stock { attributes: copy @attributes, items, spellings: copy @spellings, names }
}

fn Item.renamed(self, glossary: Glossary) -> Item {
  claim result.is_same_as(self) and result.goes_by(glossary.names)

  var item = Item { sku: @sku, name: @name, price: @price }
  for attribute, _ in @values {
    invariant every done, shown in item.values {
      @values.has(done)
        and not _rest.has(done)
        and item.supplied(done) == @supplied(done)
        and glossary.names.shows(done, @supplied(done), shown)
    }

    invariant every done, _ in item.replaced { item.values.has(done) }

    option = @supplied(attribute)
    name = glossary.name_of(attribute, option)
    if name != option { item.replaced[attribute] = option }
    item.values[attribute] = name
  }

  item
}

// Each item that had the option `present` in `was` has this name in its place.
pub spec fn Stock.has_renamed(self, was: Stock, attribute: Str, present: Str, name: Str) -> Bool {
  @items.size == was.items.size and every id, item in was.items {
    if item.value(attribute) == present { @items[id].value(attribute) == name }
  }
}

// Returns the names as they'd be once the option that shoppers see as `present` was renamed.
pub fn Stock.names_after(self, attribute: Str, present: Str, typed: Str) -> Names {
  claim if name_from(typed) is some(name) {
    every item in @items {
      if item.value(attribute) == present {
        result.name_for(attribute, item.supplied(attribute)) == name
      }
    }
  }

  var supplied = List<Text>()
  for at, item in @items {
    invariant every done in @items[..at] {
      if done.value(attribute) == present { supplied.has(done.supplied(attribute)) }
    }

    if item.value(attribute) == present { supplied.push(item.supplied(attribute)) }
  }

  var names = copy @names
  names.rename(attribute, present, supplied, typed)
  names
}

// Returns the words that all of these items' names begin with, as a title for their page.
pub fn Stock.shared_name(self, items: [ItemId]) -> Text {
  title.shared_by(items.map(item => @items[item].name[..]))
}

pub type Problem =
  | no_sku_column
  | repeated_column(name: Text)
  | blank_sku(line: Size)
  | repeated_sku(sku: Text, line: Size, first_line: Size)

pub Problem is Shown {
  fn text(self) -> LogLine {
    match self {
      :no_sku_column => "the first row has to name the columns, and one of them has to be sku"
      :repeated_column(name) => "two columns are named {name}"
      :blank_sku(line) => "line {line} has no SKU"
      :repeated_sku(sku, line, first_line) =>
        "lines {first_line} and {line} both have the SKU {sku}"
    }
  }
}

// Every column is an attribute, apart from sku, name and price.
pub fn Stock.from_csv(text: Str) -> Stock {
  separator = csv.guess_separator(text)

  // Suppliers write sizes such as 12" without quoting the cell.
  repaired = csv.repair(text, separator, csv.Leniency { quotes: :allow_bare, allow_lone_cr: true })
  var reader = csv.named_reader(repaired, separator)
  columns = column_names(reader.names)
  if not columns.has("sku") { fail Problem.no_sku_column }

  var items = List<Item>(), sku_lines = Map<Text, Size>(), spellings = Spellings {}
  while reader.next() {
    invariant items.all_distinct(item => item.sku)
    invariant every item in items { sku_lines.has(item.sku) and item.replaced.is_empty() }

    if reader.row.all(cell => tidy(cell).is_empty()) { continue }

    item = read_item(columns, reader.row, edit spellings)
    if item.sku.is_empty() { fail Problem.blank_sku(reader.line) }
    if sku_lines.get(item.sku) is some(first_line) {
      fail Problem.repeated_sku(item.sku, reader.line, first_line)
    }

    sku_lines[item.sku] = reader.line
    items.push(item)
  }

  attributes = columns.filter(column => column is not "sku" | "name" | "price")
  Stock { attributes, items, spellings: spellings.by_option }
}

fn column_names(header: [Text]) -> List<Text> {
  claim if succeeds { result.all_distinct(name => name) }

  var names = List<Text>()
  for index, heading in header {
    key = unicode.name_key(tidy(heading))
    name = if key.is_empty() { "column {index + 1}" } else { key }
    if names.has(name) { fail Problem.repeated_column(name) }
    names.push(name)
  }

  names
}

fn read_item(columns: [Text], row: [Text], edit spellings: Spellings) -> Item {
  var item = Item { sku: "" }
  for index, cell in row {
    match columns[index] {
      "sku" => item.sku = unicode.trim(cell)
      "name" => item.name = tidy(cell)
      "price" => item.price = tidy(cell)
      attribute => item.values[attribute] = spellings.first_of(attribute, tidy(cell))
    }
  }

  item
}

// A shopper would take "Navy" and "NAVY" for one color, so each value keeps its first spelling.
type Spellings {
  by_key: Map<(Text, Text), Text> = Map(),
  by_option: Map<(Text, Text), Set<Text>> = Map(),
}

fn Spellings.first_of(edit self, attribute: Str, value: Str) -> Text {
  key = option_key(value)
  option: Text = if is_blank_key(key) { "" } else { @by_key.get_or_insert((attribute, key), value) }

  @by_option.get_or_insert((attribute, option), Set()).add(value)
  option
}
