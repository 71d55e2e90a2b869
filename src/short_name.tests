import ./text_rules { option_key, tidy }

fn short(name: Str, options: Str) -> Text { shorten(name, options.split('|').list()) }

// Options go from the end, with what sets them off.
test short {
  "Tee - Navy / M", "Navy|M"                   => "Tee"
  "TEE (Red, S)", "Red|S"                      => "TEE"
  "Tee [M] \{Navy}", "Navy|M"                  => "Tee"
  "Tee-Navy Blue-X-Large", "Navy Blue|X-Large" => "Tee"
  "Navy Tee", "Navy|L"                         => "Navy Tee"
  "Tee - Navy - Sale", "Navy"                  => "Tee - Navy - Sale"
  "Tee -", "Navy"                              => "Tee -"
  "Big Red - Red", "Red"                       => "Big Red"
}

test "each attribute's option goes once at most" {
  expect short("Big Red - Blue", "Blue") == "Big Red"
  expect short("Jeans - 32 / 32", "32|32") == "Jeans"
  expect short("Jeans 32 - 32 / 32", "32|32") == "Jeans 32"
  expect short("Big Red S - Red / S", "Red|S") == "Big Red S"
  expect short("Egg A A-", each("A|A-", "A-|A")) == "Egg"
}

test "the longest option goes first" {
  expect short("Tee Navy Blue", "Blue|Navy Blue") == "Tee"
  expect short("Tee X-Large", "Large|X-Large") == "Tee"
}

test "only whole words go, and never the whole name" {
  for name in [
    "Socks",
    "Men's",
    "Sock\u{ad}s",
    "Tee_S",
    "Red",
    "(Red)",
    "- Red",
    "\u{200b} Red",
    "",
  ] {
    expect short(name, "Red|S") == name
  }

  expect short("Red / S", "Red|S") == "Red"
  expect short("Navy Blue", "Navy Blue|Blue") == "Navy"
}

test "names are compared as options are" {
  expect short("Frying Pan 24cm", "Black|24 cm") == "Frying Pan"
  expect short("Frying Pan 28 CM black", "Black|28cm") == "Frying Pan"
  expect short("Tee -\u{200b} (E\u{301}c\u{ad}ru)\u{200e}", "Écru") == "Tee"
  expect short("Pot 1 1/2", "11/2") == "Pot 1 1/2" and short("Pot 2 1 1/2", "1 1/2") == "Pot 2"
  expect short("Pan 24(none)", "24|") == "Pan" and short("Pan None", "") == "Pan None"
}

test "an option that can't be seen is a blank, and a long one is found" {
  expect short("(0[", "\n |\u{200b}") == "(0["
  expect short("Tee {"-".repeat(4000)}", "-".repeat(3000)) == "Tee"
}

test "the rest of a name keeps its brackets and its signs" {
  expect short("Tee (Kids) - Navy", "Navy|S") == "Tee (Kids)"
  expect short("Tee [Sale (Kids, Navy)] S", "Navy|S") == "Tee [Sale (Kids)]"
  expect short("Tee (A-) Navy", "Navy|-") == "Tee (A-)"
  expect short("I ❤\u{fe0f} - Navy", "Navy") == "I ❤\u{fe0f}"
}

test "an option may have separators of its own" {
  expect short("Tee - Navy (Dark) / M", "Dark|Navy (Dark)|M") == "Tee"
  expect short("Egg A- / Brown", "A-|Brown") == "Egg"
  expect short("Pot, 1,5 l, Black/White", "1,5 l|Black/White") == "Pot"
}

table Base  | text: Str {
  plain     | "Tee"
  bracketed | "Tee (Kids)"
  leading   | "Navy Tee"
  ends_in_s | "Socks"
  numbered  | "Pan No 7"
  foreign   | "Poêle 鍋"
}

// How a name writes an option, and how the option's own cell does.
table Option | written: Str | cell: Str {
  size       | "s"          | "S"
  color      | "NAVY"       | "Navy"
  two_words  | "Deep Navy"  | "deep navy"
  joined     | "Sky Blue"   | "SkyBlue"
  hyphenated | "X-S"        | "x - s"
  measure    | "24cm"       | "24 cm"
  bracketed  | "Red (Dark)" | "Red(dark)"
  soft       | "Éc\u{ad}ru" | "écru"
}

table Setting | before: Str | after: Str {
  space       | " "         | ""
  hyphen      | "-"         | ""
  dash        | " - "       | ""
  slash       | " / "       | ""
  comma       | ", "        | ""
  round       | " ("        | ")"
  square      | "["         | "]"
}

test "a name that's built from a base and its own options is shortened to that base" (
  base: Base,
  endings: List<(Option, Setting)>,
) {
  tail = endings.map(((option, setting)) => "{setting.before}{option.written}{setting.after}")
  name = "{base.text}{tail.join("")}"
  own = endings.map(((option, _)) => option.cell)
  expect shorten(name, Option.all.map(option => option.cell) + own) == base.text
  expect shorten(name, ["Green"]) == name
}

test "a name that repeats an option loses it once for each attribute that has it" {
  (option, repeats, attributes) = (each(Option.all), each(0..4), each(0..4))
  ending = " - {option.written}"
  expect shorten("Tee{ending.repeat(repeats)}", List.filled(attributes, option.cell))
    == "Tee{ending.repeat(max(repeats - attributes, 0))}"
}

test "no name is shortened to nothing, or to more than it was" (name: Text, ending: Text) {
  whole = tidy("{name} {ending}")
  found = shorten(whole, [name, ending, "-"])
  expect option_key(found).is_empty() == option_key(whole).is_empty() and found.size <= whole.size
}

test "an ending isn't joined to the word before it, even if the two spell another option" {
  word = each("Shirt", "Café", "Cafe\u{301}", "鍋", "टोपी", "T-Shirt")

  // The rule is for an ending that starts with a letter, and ignores no space itself.
  option = each(Option.all.filter(option => option is not :measure | :joined))
  (ending, joined) = (option.written, "{word}{option.cell}")
  options = if each(false, true) { [option.cell, joined] } else { [joined, option.cell] }
  expect shorten("Oxford {word} {ending}{each("", " - Green")}", options + ["Green"])
    == "Oxford {word}"
}

test "only a space between letters makes an option give way, and only to one that can go" {
  expect short("Tee Light Blue", "LightBlue|Blue") == "Tee Light"
  expect short("Tee Light Blue - Blue", "LightBlue|Blue") == "Tee"
  expect short("Tee Very Light Blue", "LightBlue|VeryLightBlue") == "Tee"
  expect short("Tee Very Light Blue", "Very LightBlue|Light Blue") == "Tee Very"
  expect short("Pan 24 cm", "cm|24cm") == "Pan" and short("Pan No 7", "7|No7") == "Pan"
  expect short("Tee X - Large", "Large|X-Large") == "Tee"
}
