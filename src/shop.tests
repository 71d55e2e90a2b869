import ./samples { Row, stock_of, survey_all, survey_table }

test "an option is open, held back or a dead end" {
  page = survey_table("color,size Red,S Red,M Red,M Blue,M Blue,M")
  expect prospect(page, ["Red"]) == :open(1) and prospect(page, ["Blue"]) == :held_back
  expect prospect(page, ["Blue", "S"]) == :dead_end
  expect item_for(page, ["Red", "S"]) == 0 and item_for(page, ["Red", "M"]) is none
  expect items_for_sale(page) == [ForSale { picks: ["Red", "S"], item: 0 }]
}

// Follows every open option to the end, and returns the items that are bought.
fn buy_everything(page: Survey, picks: List<Text>) -> List<ItemId> {
  if prospect(page, picks) is not :open(_) { return [] }
  choice = page.choices.get(picks.size)
    else return [item_for(page, picks) else panic("an open path leads to an item")]
  choice.options.flat_map(option => buy_everything(page, picks + [option]))
}

test "a shopper can reach each item that has no twin, by exactly one path" (rows: List<Row>) {
  page = survey_all(stock_of(rows))
  everything = List.filled_by(rows.size, item => Size(item))
  without_twin = everything.filter(item => rows.count(row => row == rows[item]) == 1)
  expect buy_everything(page, []).sorted() == without_twin
  expect items_for_sale(page).map(sale => sale.item).sorted() == without_twin
}
