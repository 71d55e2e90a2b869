// The rules for comparing text: which spellings are one option, and which are a blank.
import unicode

// What a shopper sees for a blank value.
pub const blank_label = "(none)"

// Trims the text, and turns each run of whitespace into one space.
pub fn tidy(text: Str) -> Text { unicode.words(text).join(" ") }

// A soft hyphen is one such character.
pub fn is_invisible(c: Char) -> Bool {
  (unicode.category(c) is :control and not c.is_space()) or unicode.is_default_ignorable(c)
}

// Returns the text in lower case, and without invisible characters.
pub fn visible_key(text: Str) -> Text {
  var visible = ""
  for c in text.chars {
    if not is_invisible(c) { visible.push_char(c) }
  }

  unicode.name_key(visible)
}

// Values with the same key are one option. It leaves out case and spaces, apart from a space
// between two digits, since someone who picks "1 1/2" mustn't be sent "11/2".
pub fn option_key(value: Str) -> Text {
  lowered = visible_key(value)
  var key = ""
  for word in unicode.words(lowered) { add_to_key(edit key, word) }
  key
}

pub fn is_blank_key(key: Str) -> Bool { key.is_empty() or key == blank_label }

// The word is in lower case, and isn't empty.
pub fn add_to_key(edit key: Text, word: Str) {
  if key.bytes.last() is some(last) and last.is_digit() and word[0].is_digit() { key.push(' ') }
  key.add(word)
}
