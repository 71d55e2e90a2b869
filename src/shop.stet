// What a shopper can buy. The preview and the saved catalog both ask here, so they agree.
import ./stock { ItemId, Stock }
import ./survey { Cell, Survey, description, has_exact_cells, has_exact_options }

pub data ForSale { picks: List<Text>, item: ItemId }

spec fn sells(page: Survey, picks: [Text], item: ItemId) -> Bool {
  any cell in page.cells { cell.picks == picks and cell.items == [item] }
}

// Flagged items are held back, since a shopper who ordered one might be sent another.
pub fn items_for_sale(page: Survey) -> List<ForSale> {
  claim every i in 0..result.size {
    every j in 0..i { result[i].picks != result[j].picks }
  }

  claim every sale in result { sells(page, sale.picks, sale.item) }
  claim every cell in page.cells {
    if cell.items.size == 1 {
      any sale in result { sale.picks == cell.picks }
    }
  }

  page.cells
    .filter(cell => not cell.is_flagged())
    .map(cell => ForSale { picks: cell.picks, item: cell.items[0] })
}

// Where a shopper stands after making these first picks.
pub type Prospect = open(item_count: Size) | held_back | dead_end

pub fn prospect(page: Survey, picks: [Text]) -> Prospect {
  // A path is open exactly when it leads to an item that's for sale, and is a dead end exactly when
  // it leads to no item at all.
  claim (result is :open(_))
    == page.cells.any(cell => picks.is_prefix_of(cell.picks) and cell.items.size == 1)
  claim (result is :dead_end) == not page.cells.any(cell => picks.is_prefix_of(cell.picks))

  item_count = page.cells.count(cell => cell.picks.starts_with(picks) and not cell.is_flagged())
  if item_count > 0 { return :open(item_count) }
  if page.cells.any(cell => cell.picks.starts_with(picks)) { :held_back } else { :dead_end }
}

// Returns true if picks that were made on a page answer the same choices now, and are still open.
pub fn picks_still_hold(picks: [Text], was: Survey, now: Survey) -> Bool {
  prospect(now, picks) is :open(_)
    and every at in 0..picks.size { now.choices[at].attribute == was.choices[at].attribute }
}

// Returns the item that a complete set of choices buys.
pub fn item_for(page: Survey, picks: [Text]) -> ItemId? {
  claim every item: ItemId { (result == some(item)) == sells(page, picks, item) }

  cell = try page.cells.first_where(cell => cell.picks == picks)
  if cell.is_flagged() { none } else { cell.items[0] }
}

// A set of choices buys an item exactly when it describes that item and no other on the page.
pub proof fn choices_identify_one_item(
  page: Survey,
  stock: Stock,
  items: [ItemId],
  picks: [Text],
  item: ItemId,
) {
  require has_exact_cells(page, stock, items)
  claim sells(page, picks, item)
    == (items.filter(each => description(stock, each, page.choices) == picks) == [item])
}

// A shopper can get to each item that's for sale. At each choice, the item's own value is listed
// exactly once, and picking it leaves the path open.
pub proof fn items_can_be_reached(
  page: Survey,
  stock: Stock,
  items: [ItemId],
  picks: [Text],
  item: ItemId,
  step: Size,
) {
  require has_exact_cells(page, stock, items)
  require every choice in page.choices { has_exact_options(stock, items, choice) }
  require sells(page, picks, item) and step < page.choices.size
  claim page.choices[step].options.count_of(picks[step]) == 1
  claim prospect(page, picks[..step + 1]) is :open(_)
}
