// An item's name without the options at its end, so that "Tee - Navy / M" is "Tee".
import unicode
import ./stock { Item, Stock }
import ./text_rules { add_to_key, blank_label, option_key }
import ./title { is_opening, is_separator }

// A name in the form in which options are compared. `starts` has each position in `key` at which an
// option could start, and where that is in the name.
type Words { key: Text = "", starts: Map<Int, Size> = Map() }

// An option that may be dropped.
data Candidate { key: Text, spelling: Str }

// The option of an attribute that's switched off stays in the name.
pub fn of(stock: Stock, item: Item, switched_off: Set<Text>) -> Text {
  options = item.values.filter_map((attribute, _) => {
    if switched_off.has(attribute) { none } else { most_spaced(stock, item, attribute) }
  })

  shorten(item.name, options)
}

// An option's own spaces count in a short name, and its first spelling may have left them out.
fn most_spaced(stock: Stock, item: Item, attribute: Str) -> Str {
  var best = item.supplied(attribute)
  for spelling in stock.spellings[(attribute, item.supplied(attribute))] {
    if spelling.count(" ") > best.count(" ") { best = spelling }
  }

  best
}

// Drops these options from the end of the name, with what sets them off. Each goes once at most, so
// one that two attributes have is listed twice.
pub fn shorten(name: Str, options: [Str]) -> Text {
  words = Words.of(name)
  var left = options.map(spelling => {
    key = option_key(spelling)
    Candidate { key: if key.is_empty() { copy blank_label } else { key }, spelling }
  })

  // The separators stay until the last, since the next option may end in one, as "A-" does.
  var end = words.key.size
  while words.last_option(end, left) is some((start, option)) {
    end = start
    _ = left.remove(option)
  }

  if end == words.key.size { name } else { title.cut(name, words.starts[end]) }
}

fn Words.of(name: Str) -> Words {
  var words = Words {}, start: Size = 0
  for end in piece_ends(name) {
    piece = option_key(name[start..end])
    if not piece.is_empty() {
      add_to_key(edit words.key, piece)
      words.starts[words.key.size - piece.size] = start
    }

    start = end
  }

  words
}

// A piece ends after a separator. It also ends before a bracket, since an option may bring its own,
// as "(none)" does.
fn piece_ends(name: Str) -> List<Size> {
  var ends = List<Size>()
  for (at, c) in unicode.char_indices(name) {
    if is_opening(c) { ends.push(at) }
    if is_separator(c) { ends.push(at + c.utf8_size()) }
  }

  ends.push(name.size)
  ends
}

// Looks at the key up to `limit`, for the longest option that has a word before it and none after
// it. One that joins words comes last. Returns where it starts, and its position among the options.
fn Words.last_option(self, limit: Int, options: [Candidate]) -> (Int, Size)? {
  key = @key[..limit]
  first_word = unicode.split_prefix_where(key, c => is_separator(c)).0.size
  words_end = unicode.split_suffix_where(key, c => is_separator(c)).0.size
  var found = List<(Int, Size)>()
  for end in words_end..=limit {
    for at, option in options {
      start = end - option.key.size
      if start > first_word and @starts.has(start) and key.bytes[start..end] == option.key.bytes {
        found.push((start, at))
      }
    }
  }

  found.min_by(((start, at)) => (@joins_words(start, options[at]), start, -options[at].key.size))
}

// Returns true if the option only matches here because a space between two of the name's letters is
// ignored, as "Shirts" matches "Shirt S".
fn Words.joins_words(self, start: Int, option: Candidate) -> Bool {
  own = Words.of(option.spelling)
  any at in 1..option.key.size {
    @starts.has(start + at) and not own.starts.has(at) and is_between_letters(option.key, at)
  }
}

fn is_between_letters(text: Str, at: Size) -> Bool {
  not unicode.split_suffix_where(text[..at], c => is_letter(c)).1.is_empty()
    and not unicode.split_prefix_where(text[at..], c => is_letter(c)).0.is_empty()
}

// An accent or a vowel sign counts as part of its letter.
fn is_letter(c: Char) -> Bool {
  unicode.is_letter(c) or unicode.category(c) is :nonspacing_mark | :spacing_mark
}
