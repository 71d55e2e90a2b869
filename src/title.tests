import ./samples { stock_from_csv }
import ./short_name { shorten }

// The titles that gathering makes from the first name, and that n and x make from both.
fn titles(start: Str, end: Str) -> (Text, Text) {
  names = ["Navy", "Red"].map(color => "{start}{color}{end}")
  stock = stock_from_csv("sku,name\n1,\"{names[0]}\"\n2,\"{names[1]}\"")
  (shorten(stock.items[0].name, ["Navy"]), shared_name(stock, [0, 1]))
}

table Mark | written: Str {
  hyphen   | "-"
  slash    | "/"
  comma    | ","
  colon    | ":"
  bar      | "|"
  en_dash  | "–"
  em_dash  | "—"
}

test "a title keeps the marks between its own words, and loses those that set off the rest" (
  inner: Mark,
  marks: List<(Bool, Mark)>,
) {
  base = "Poêle {inner.written} 鍋"
  between = marks.map(((is_spaced, mark)) => "{if is_spaced { " " } else { "" }}{mark.written}")
  expect titles("{base}{between.join("")} ", "") == (base, base)
}

test "each mark does just what a hyphen does, wherever it is" {
  mark = each(Mark.all).written
  start = each("Tee-", "Tee -", "- Tee - ", "- ", "-", "Tee-Kids- ", "Tee -\u{200b} ")
  end = each("", "-", " -", "-Sale")
  (short, shared) = titles(start, end)
  expect titles(start.replace("-", mark), end.replace("-", mark))
    == (short.replace("-", mark), shared.replace("-", mark))
}

table Bracket | opening: Str | closing: Str {
  round       | "("          | ")"
  square      | "["          | "]"
  curly       | "\{"         | "}"
}

// What comes before the next word of a name. It may close the last bracket, and open others.
data Joint { closes: Bool, mark: Mark?, opens: List<Bracket>, is_padded: Bool }

// A name in the making, and the brackets that it has yet to close.
type Draft { text: Text = "Tee", unclosed: Text = "" }

fn Draft.join(edit self, joint: Joint) {
  if joint.closes and not @unclosed.is_empty() {
    @text.add(@unclosed[..1])
    @unclosed = @unclosed[1..]
  }

  @text.add("{joint.mark?.written else ""} ")
  for bracket in joint.opens {
    @text.add(bracket.opening + if joint.is_padded { " " } else { "" })
    @unclosed = bracket.closing + @unclosed
  }
}

test "wherever a name is cut, its title is the words before with their brackets closed" (
  joints: List<Joint>,
  last: Joint,
) {
  var draft = Draft {}
  for joint in joints {
    draft.join(joint)
    draft.text.add("Kids")
  }

  expected = draft.text + draft.unclosed
  draft.join(last)
  expect titles(draft.text, draft.unclosed) == (expected, expected)
}

test "a shared title closes a bracket that any of the names closes, and no other" {
  names = ["Tee (NVY, XS", "TEE (nvy, S)"]
  expect shared_by(names) == "Tee (NVY)" and shared_by(names.reversed()) == "TEE (nvy)"
  expect shared_by(["Tee (NVY, XS", "Tee (NVY, S"]) == "Tee (NVY"
}

test "a title is the words that the names begin with" {
  stock = stock_from_csv("sku,name\n1,Oxford Shirt - Red\n2,OXFORD shirt - Rose\n3,Wok\n")
  expect shared_name(stock, [0, 1]) == "Oxford Shirt"
  expect shared_name(stock, [0, 2]) == "" and shared_name(stock, []) == ""
}
