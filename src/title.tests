import ./samples { stock_from_csv }
import ./short_name { shorten }

// The titles that gathering makes from the first name, and that n and x make from both.
fn titles(start: Str, end: Str) -> (Text, Text) {
  names = ["Navy", "Red"].map(color => "{start}{color}{end}")
  stock = stock_from_csv("sku,name\n1,\"{names[0]}\"\n2,\"{names[1]}\"")
  (shorten(stock.items[0].name, ["Navy"]), stock.shared_name([0, 1]))
}

table Mark | written: Str {
  hyphen   | "-"
  slash    | "/"
  comma    | ","
  colon    | ":"
  bar      | "|"
  en_dash  | "–"
  em_dash  | "—"
}

test "a title keeps the marks between its own words, and loses those that set off the rest" (
  inner: Mark,
  marks: List<(Bool, Mark)>,
) {
  base = "Poêle {inner.written} 鍋"
  between = marks.map(((is_spaced, mark)) => "{if is_spaced { " " } else { "" }}{mark.written}")
  expect titles("{base}{between.join("")} ", "") == (base, base)
}

test "each mark does just what a hyphen does, wherever it is" {
  mark = each(Mark.all).written
  start = each("Tee-", "Tee -", "- Tee - ", "- ", "-", "Tee-Kids- ", "Tee -\u{200b} ")
  end = each("", "-", " -", "-Sale")
  (short, shared) = titles(start, end)
  expect titles(start.replace("-", mark), end.replace("-", mark))
    == (short.replace("-", mark), shared.replace("-", mark))
}
