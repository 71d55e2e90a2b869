// Small stocks for tests. With so few values, generated items often clash and often leave holes.
import ./stock { Stock }
import ./survey { Survey }

pub type Value = red | green | blue | blank
pub type Row = (Value, Value, Value)

pub const attributes: List<Text> = ["body", "trim", "logo"]

pub fn Value.option(self) -> Text {
  if self is :blank { "" } else { @name }
}

pub fn stock_of(rows: [Row]) -> Stock {
  var text = "sku,{attributes.join(",")}\n"
  for index, (body, trim, logo) in rows {
    text.add("S-{index},{body.option()},{trim.option()},{logo.option()}\n")
  }

  Stock.from_csv(text) catch _ { panic("the file is valid") }
}

// Surveys a page that has the whole stock.
pub fn survey_all(stock: Stock) -> Survey {
  Survey(stock, List.filled_by(stock.items.size, item => Size(item)), stock.attributes)
}

// Takes a header and rows that have no SKUs, with a space between rows.
pub fn stock_from_table(table: Str) -> Stock {
  var text = ""
  for index, row in table.words().list() {
    text.add(if index == 0 { "sku,{row}\n" } else { "{index},{row}\n" })
  }

  Stock.from_csv(text) catch _ { panic("the table is valid") }
}

pub fn survey_table(table: Str) -> Survey { survey_all(stock_from_table(table)) }
