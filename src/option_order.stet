// The order in which a shopper expects to see a choice's options.
import ./stock { option_key }

// Clothing sizes come first, then numbers, then words in the supplier's order, and last a blank.
pub fn sorted(take options: List<Text>) -> List<Text> {
  claim is_permutation(result, old options)

  options.sorted_by(option => rank(option_key(option)))
}

fn rank(key: Str) -> (Int, F64) {
  if clothing_size(key) is some(step) { return (0, step) }
  if leading_number(key) is some(number) { return (1, number) }
  (if key.is_empty() { 3 } else { 2 }, 0.0)
}

table clothing_size(key: Str) -> F64? {
  "xxs" or "2xs"                    => 0.0
  "xs" or "x-small" or "extrasmall" => 1.0
  "s" or "small"                    => 2.0
  "m" or "medium"                   => 3.0
  "l" or "large"                    => 4.0
  "xl" or "x-large" or "extralarge" => 5.0
  "xxl" or "2xl"                    => 6.0
  "xxxl" or "3xl"                   => 7.0
  "4xl"                             => 8.0
  "5xl"                             => 9.0
  else                              => none
}

const number_chars = ascii_set("0123456789.")

fn leading_number(option: Str) -> F64? {
  option.bytes[..option.bytes.skip(0, number_chars)].to_float()
}

expect sorted(["XL", "s", "2XL", "Medium", "XS"]) == ["XS", "s", "Medium", "XL", "2XL"]

expect sorted(["10 cm", "", "9.5 cm", "Wide", "Narrow"])
  == ["9.5 cm", "10 cm", "Wide", "Narrow", ""]
