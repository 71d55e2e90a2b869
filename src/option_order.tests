table Whole | number: Int {
  zero      | 0
  one       | 1
  two       | 2
  eleven    | 11
  thousand  | 1000
  million   | 1_250_000
}

table Part | quarters: Int | decimals: Str | slashed: Str | sign: Str {
  nothing  | 0             | "0"           | ""           | ""
  quarter  | 1             | "25"          | "1/4"        | "¼"
  half     | 2             | "5000"        | "1/2"        | "½"
  most     | 3             | "75"          | "3/4"        | "¾"
}

type Notation = point | comma | slash | hyphen_slash | sign | space_sign | hyphen_sign

// None of these adds to the number before it.
table Ending | written: Str {
  bare       | ""
  unit       | " qt"
  pack       | " 12 pack"
  list       | ", 250 ml"
  other      | " 1/25"
  third      | "-1/3"
  decimal    | " 1/2.5"
}

data Amount { whole: Whole, part: Part, notation: Notation, has_groups: Bool, ending: Ending }

fn Amount.written(self) -> Text {
  whole = if @has_groups { @whole.number.with_commas() } else { "{@whole.number}" }
  (between, part) = match @notation {
    :point => (".", @part.decimals)
    :comma => (",", @part.decimals)
    :slash => (" ", @part.slashed)
    :hyphen_slash => ("-", @part.slashed)
    :sign => ("", @part.sign)
    :space_sign => (" ", @part.sign)
    :hyphen_sign => ("-", @part.sign)
  }

  if part.is_empty() { return whole + @ending.written }
  if @whole is :zero and @notation is not :point | :comma { return part + @ending.written }
  "{whole}{between}{part}{@ending.written}"
}

fn check_amounts(amounts: [Amount]) {
  by_value = amounts.sorted_by(amount => (amount.whole.number, amount.part.quarters))
  expect sorted(amounts.map(amount => amount.written())) == by_value.map(amount => amount.written())
}

test "amounts are in order of value however they're written, and ties keep their order" (
  amounts: List<Amount>,
) {
  check_amounts(amounts)
}

test "every way to write an amount has its place among all the others" {
  var amounts = List<Amount>()
  for ending in Ending.all {
    for notation in Notation.all {
      for whole in Whole.all {
        for part in Part.all {
          for has_groups in [false, true] {
            amounts.push(Amount { whole, part, notation, has_groups, ending })
          }
        }
      }
    }
  }

  check_amounts(amounts)
}

test "each name of a clothing size has that size's place, before any number" {
  ladder: List<List<Text>> = [
    ["XXS", "2XS", "XX-Small"],
    ["XS", "X-Small", "Extra Small"],
    ["S", "Small"],
    ["M", "Medium"],
    ["L", "Large"],
    ["XL", "X-Large", "Extra Large"],
    ["XXL", "2XL", "XX-Large"],
    ["XXXL", "3XL", "XXX-Large"],
    ["4XL"],
    ["5XL"],
    ["6XL"],
    ["0"],
  ]
  steps = if each(false, true) { ladder.map(names => names.reversed()) } else { ladder }
  expect sorted(steps.reversed().flat_map(names => names)) == steps.flat_map(names => names)
}

type Thousandths = Int where 0 <= it <= 999

test "amounts below 1 are in order of value, with a point or a comma and any count of decimals" (
  amounts: List<(Thousandths, Bool, u8)>,
) {
  written = amounts.map(((thousandths, has_comma, zeros)) => {
    decimals = thousandths.zero_pad(3) + "0".repeat(zeros % 2)
    (thousandths, "0{if has_comma { "," } else { "." }}{decimals} l")
  })

  // Any other digit before a comma still makes it group thousands.
  larger: List<Text> = ["1 l", "00,002 l", "1,000 l", "10,000 l"]
  expect sorted(larger.reversed() + written.map(each => each.1))
    == written.sorted_by(each => each.0).map(each => each.1) + larger
}
