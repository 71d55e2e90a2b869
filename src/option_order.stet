// The order in which a shopper expects to see a choice's options.
import ./text_rules { option_key }

// Clothing sizes come first, then numbers, then words in the supplier's order, and last a blank.
pub fn sorted(take options: List<Text>) -> List<Text> {
  claim is_permutation(result, old options)

  options.sorted_by(option => rank(option))
}

fn rank(option: Str) -> (Int, F64) {
  key = option_key(option)
  if clothing_size(key) is some(step) { return (0, step) }

  // A key has lost the space that tells "6, 250 ml" from 6,250 ml.
  if leading_number(option_key(option.cut_text(", ").0)) is some(number) { return (1, number) }

  (if key.is_empty() { 3 } else { 2 }, 0.0)
}

table clothing_size(key: Str) -> F64? {
  "xxs" or "2xs" or "xx-small"      => 0.0
  "xs" or "x-small" or "extrasmall" => 1.0
  "s" or "small"                    => 2.0
  "m" or "medium"                   => 3.0
  "l" or "large"                    => 4.0
  "xl" or "x-large" or "extralarge" => 5.0
  "xxl" or "2xl" or "xx-large"      => 6.0
  "xxxl" or "3xl" or "xxx-large"    => 7.0
  "4xl"                             => 8.0
  "5xl"                             => 9.0
  "6xl"                             => 10.0
  else                              => none
}

const digits = ascii_set("0123456789")
const number_chars = ascii_set("0123456789.")

fn leading_number(key: Str) -> F64? {
  if leading_fraction(key) is some(fraction) { return fraction }

  var whole: Text = leading(key, digits), rest = key[whole.size..]
  while not whole.is_empty() and rest.strip_prefix(",") is some(after) {
    group = leading(after, digits)
    if group.size != 3 or whole == "0" { return "{whole}.{group}".to_float() }
    whole.add(group)
    rest = after[3..]
  }

  if rest.starts_with(".") { return "{whole}{leading(rest, number_chars)}".to_float() }
  number = try whole.to_float()
  number + (leading_fraction(rest.strip_prefix("-") else rest.trim_start()) else 0.0)
}

table Fraction   | slashed: Str | sign: Str | value: F64 {
  quarter        | "1/4"        | "¼"       | 0.25
  half           | "1/2"        | "½"       | 0.5
  three_quarters | "3/4"        | "¾"       | 0.75
}

fn leading_fraction(text: Str) -> F64? {
  for fraction in Fraction.all {
    if text.starts_with(fraction.sign) { return fraction.value }

    // The number after the slash has to end there, as it doesn't in 1/25 or 1/2.5.
    rest = text.strip_prefix(fraction.slashed) else continue
    if rest.bytes is not ['0'..='9', ..] | ['.' | ',', '0'..='9', ..] { return fraction.value }
  }

  none
}

fn leading(text: Str, set: AsciiSet) -> Str { text[..text.bytes.skip(0, set)] }

expect sorted(["XL", "s", "2XL", "Medium", "XS"]) == ["XS", "s", "Medium", "XL", "2XL"]

expect sorted(["10 cm", "", "9.5 cm", "Wide", "Narrow"])
  == ["9.5 cm", "10 cm", "Wide", "Narrow", ""]

// Each of these has a number that ends early.
expect sorted(["2,", "1.5,7", "1,5,2", "1.5 1/2", ",5", "1/2,5", "1--1/2", ".75"])
  == [".75", "1/2,5", "1--1/2", "1.5,7", "1,5,2", "1.5 1/2", "2,", ",5"]
