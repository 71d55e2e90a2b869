import ./stock { Stock }

test "the supplier's items are listed" {
  var app = App.new(Stock.from_csv("sku,name,color\nT-1,Tee,Red\n"))
  var session = ui.Session.new((40, 10))
  frame = session.render((edit provider) => with ui.View = edit provider { show(edit app) })
  expect frame.text().contains("T-1  Tee  Red")
}
