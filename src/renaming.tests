import ./samples { stock_from_table }

fn Stock.after(self, option: Str, name: Str) -> Stock {
  with_names(self, names_after(self, "color", option, name))
}

fn Stock.colors(self) -> List<Text> { @items.map(item => copy item.value("color")) }

test "a name is tidied, holds for one attribute, and is taken away by a blank one" {
  stock = stock_from_table("color,trim NVY,NVY nvy,WHT WHT,NVY")
  named = stock.after("NVY", " Deep \t Navy ")
  expect named.colors() == ["Deep Navy", "Deep Navy", "WHT"]
  expect named.items.map(item => item.value("trim")) == ["NVY", "WHT", "NVY"]
  expect named.items.map(item => item.supplied("color")) == ["NVY", "NVY", "WHT"]
  expect named.after("Deep Navy", each("", "  ", "\u{200b}", "( None )")) == stock
}

test "two options can swap their names" {
  stock = stock_from_table("color A B").after("A", "C").after("B", "A").after("C", "B")
  expect stock.colors() == ["B", "A"]
}

test "options whose names look alike are one, until a blank name parts them" {
  stock = stock_from_table("color NVY NV NAVY Red")
  joined = stock.after("NVY", "navy").after("NV", "Navy")
  expect joined.colors() == ["Navy", "Navy", "Navy", "Red"]
  expect joined.after("Navy", "Ink").colors() == ["Ink", "Ink", "Ink", "Red"]
  expect joined.after("Navy", "") == stock
}

test "a name that was corrected doesn't catch a later option that's spelled as it was" {
  names = stock_from_table("color NVY").after("NVY", "Black").after("Black", "Navy").names
  expect with_names(stock_from_table("color Black nvy"), names).colors() == ["Black", "Navy"]
}

// The rest compares renaming with a slow model. Words of one `kind` look alike.
table Word | written: Str | tidied: Str  | kind: Int {
  blank    | ""           | ""           | 0
  no_value | "(None)"     | ""           | 0
  code     | "NVY"        | "NVY"        | 1
  low_code | "n vy"       | "n vy"       | 1
  navy     | " Navy "     | "Navy"       | 2
  loud     | "NA\u{ad}VY" | "NA\u{ad}VY" | 2
  sky      | "Sky  Blue"  | "Sky Blue"   | 3
  red      | "Red"        | "Red"        | 4
}

// The worker renames the color of the item in a row, or opens another delivery.
type Step = rename(row: u8, name: Word) | deliver(colors: [Word; 4])

// `names` has the name that was given to each kind of word.
type Model { colors: [Word; 4], names: [Word?; 5] = [none; 5] }

fn Model.shown(self, color: Word) -> Word {
  if @names[color.kind] is some(name) { return name }
  alike = @names.filter_map(name => name) + @colors.map(other => other)
  alike.first_where(other => other.kind == color.kind) else panic("the color is among them")
}

fn Model.rename(edit self, present: Word, name: Word) {
  before = copy self
  for kind in 1..5 {
    is_renamed = before.names[kind] == present
      or @colors.any(color => color.kind == kind and before.shown(color) == present)
    if name.kind == 0 {
      if is_renamed { @names[kind] = none }
    } else if is_renamed or before.names[kind]?.kind == name.kind {
      @names[kind] = name
    }
  }
}

fn Model.delivery(self) -> Stock {
  rows = List.filled_by(4, at => "{at},{@colors[at].written},{@colors[at].written}\n")
  samples.stock_from_csv("sku,color,trim\n{rows.join("")}")
}

test "through any renames and deliveries, the options are those of the model" (
  colors: [Word; 4],
  steps: List<Step>,
) {
  var model = Model { colors }, stock = model.delivery()
  for step in steps {
    match step {
      :rename(row, name) => {
        present = model.shown(model.colors[row % 4])
        if present.kind == 0 { continue }

        model.rename(present, name)
        stock = stock.after(present.tidied, name.written)
        expect name.kind == 0 or stock.colors()[row % 4] == name.tidied
      }
      :deliver(next) => {
        model.colors = next
        stock = with_names(model.delivery(), stock.names)
      }
    }

    shown = model.colors.map(color => model.shown(color))
    expect stock.colors() == shown.map(word => copy word.tidied)

    // Whatever the rules are, no two options look alike, and the supplier's are still known.
    expect shown.all(a => shown.all(b => (a.kind == b.kind) == (a.tidied == b.tidied)))
    expect stock.items.all(item => item.supplied("color") == item.value("trim"))
  }
}
