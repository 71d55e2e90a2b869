// An item's name without the options at its end, so that "Tee - Navy / M" is "Tee".
import unicode
import ./stock { add_to_key, blank_label, is_invisible, option_key }

// What may set an option off from the rest of a name. A name's whitespace is all plain spaces.
const separators = ascii_set(" -/,()[]\{}")
const opening_brackets = ascii_set("([\{")
const closing_brackets = ascii_set(")]}")

// A name in the form in which options are compared. `starts` has each position in `key` at which an
// option could start, and where that is in the name.
type Words { key: Text = "", starts: Map<Int, Size> = Map() }

// An option that may be dropped.
data Candidate { key: Text, spelling: Str }

// Drops these options from the end of the name, with what sets them off. Each goes once at most, so
// one that two attributes have is listed twice.
pub fn shorten(name: Str, options: [Str]) -> Text {
  words = Words.of(name)
  var left = options.map(spelling => {
    key = option_key(spelling)
    Candidate { key: if key.is_empty() { copy blank_label } else { key }, spelling }
  })

  // The separators stay until the last, since the next option may end in one, as "A-" does.
  var end = words.key.size
  while words.last_option(end, left) is some((start, option)) {
    end = start
    _ = left.remove(option)
  }

  if end == words.key.size { return name }

  kept = trim_separators(name[..words.starts[end]])
  kept + brackets_left_open(name, kept.size)
}

fn Words.of(name: Str) -> Words {
  var words = Words {}, start: Size = 0
  for end in 1..=name.size {
    if end < name.size and not is_set_off(name, end) { continue }

    piece = option_key(name[start..end])
    if not piece.is_empty() {
      add_to_key(edit words.key, piece)
      words.starts[words.key.size - piece.size] = start
    }

    start = end
  }

  words
}

// An option may bring its own bracket, as "(none)" does.
fn is_set_off(name: Str, start: Size) -> Bool {
  separators.has(name[start - 1]) or opening_brackets.has(name[start])
}

// Looks at the key up to `limit`, for the longest option that has a word before it and none after
// it. One that joins words comes last. Returns where it starts, and its position among the options.
fn Words.last_option(self, limit: Int, options: [Candidate]) -> (Int, Size)? {
  key = @key.bytes[..limit]
  first_word = key.skip(0, separators)
  last_word = try key.find_last_where(byte => not separators.has(byte))
  var found = List<(Int, Size)>()
  for end in last_word + 1..=limit {
    for at, option in options {
      start = end - option.key.size
      if start > first_word and @starts.has(start) and key[start..end] == option.key.bytes {
        found.push((start, at))
      }
    }
  }

  found.min_by(((start, at)) => (@joins_words(start, options[at]), start, -options[at].key.size))
}

// Returns true if the option only matches here because a space between two of the name's letters is
// ignored, as "Shirts" matches "Shirt S".
fn Words.joins_words(self, start: Int, option: Candidate) -> Bool {
  own = Words.of(option.spelling)
  any at in 1..option.key.size {
    @starts.has(start + at) and not own.starts.has(at) and is_between_letters(option.key, at)
  }
}

fn is_between_letters(text: Str, at: Size) -> Bool {
  not unicode.split_suffix_where(text[..at], c => is_letter(c)).1.is_empty()
    and not unicode.split_prefix_where(text[at..], c => is_letter(c)).0.is_empty()
}

// An accent or a vowel sign counts as part of its letter.
fn is_letter(c: Char) -> Bool {
  unicode.is_letter(c) or unicode.category(c) is :nonspacing_mark | :spacing_mark
}

// A closing bracket belongs to the words before it. So does an invisible character that touches
// them, such as the one that gives an emoji its color.
fn trim_separators(text: Str) -> Text {
  (words, rest) = unicode.split_suffix_where(text, c => {
    byte = u8.of(Int(c)) else return is_invisible(c)
    is_invisible(c) or (separators.has(byte) and not closing_brackets.has(byte))
  })

  "{words}{unicode.split_prefix_where(rest, c => is_invisible(c)).0}"
}

// Returns the brackets after `end` that close one before it, as in "Tee (Kids, Navy)".
fn brackets_left_open(name: Str, end: Size) -> Text {
  var open = List<Size>(), closing = ""
  for at, byte in name.bytes {
    if opening_brackets.has(byte) { open.push(at) }
    if closing_brackets.has(byte) and open.pop() is some(opened) and opened < end <= at {
      closing.push_char(Char(byte))
    }
  }

  closing
}
