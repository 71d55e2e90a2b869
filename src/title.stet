// The titles that the program makes from the start of a name.
import unicode
import ./stock { ItemId, Stock }
import ./text_rules { is_invisible }

// What may set words off from each other. A name's whitespace is all plain spaces.
pub fn is_separator(c: Char) -> Bool { is_mark(c) or is_opening(c) or is_closing(c) }

fn is_mark(c: Char) -> Bool { c is ' ' | '-' | '–' | '—' | '/' | ',' | ':' | '|' }

pub fn is_opening(c: Char) -> Bool { c is '(' | '[' | '{' }

fn is_closing(c: Char) -> Bool { c is ')' | ']' | '}' }

// Returns the name up to `end`, without what set off the rest, and with its brackets closed.
pub fn cut(name: Str, end: Size) -> Text {
  kept = trim_separators(name[..end])
  kept + brackets_left_open(name, kept.size)
}

// Returns the words that all of these items' names begin with, as a title for their page.
pub fn shared_name(stock: Stock, items: [ItemId]) -> Text {
  shared_by(items.map(item => stock.items[item].name[..]))
}

// Returns the words that all of these names begin with, cut as a title.
fn shared_by(names: [Str]) -> Text {
  first = names.first() else return ""
  var shared_words = unicode.words(first)
  for name in names {
    words = unicode.words(name)
    var count = 0
    while count < min(words.size, shared_words.size)
        and unicode.equals_no_case(words[count], shared_words[count]) {
      count += 1
    }

    shared_words.truncate(count)
  }

  // Each name has its own ending, and the one that closes the most brackets counts.
  start = shared_words.join(" ")
  titles = names.map(name => {
    cut("{start} {unicode.words(name)[shared_words.size..].join(" ")}", start.size)
  })

  longest = titles.max_by(each => each.size) else panic("there's a name")
  unicode.split_prefix_where(longest, c => is_mark(c)).1
}

// A closing bracket belongs to the words before it. So does an invisible character that touches
// them, such as the one that gives an emoji its color.
fn trim_separators(text: Str) -> Text {
  (words, rest) =
    unicode.split_suffix_where(text, c => is_invisible(c) or is_mark(c) or is_opening(c))
  "{words}{unicode.split_prefix_where(rest, c => is_invisible(c)).0}"
}

// Returns the brackets after `end` that close one before it, as in "Tee (Kids, Navy)".
fn brackets_left_open(name: Str, end: Size) -> Text {
  var open = List<Size>(), closing = ""
  for (at, c) in unicode.char_indices(name) {
    if is_opening(c) { open.push(at) }
    if is_closing(c) and open.pop() is some(opened) and opened < end <= at { closing.push_char(c) }
  }

  closing
}
