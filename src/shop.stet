// What a shopper can buy. The preview and the saved catalog both ask here, so they agree.
import ./stock { ItemId }
import ./survey { Cell, Survey }

pub data Offer { picks: List<Text>, item: ItemId }

// Flagged items are held back, since a shopper who ordered one might be sent another.
pub fn offers(page: Survey) -> List<Offer> {
  page.cells
    .filter(cell => not cell.is_flagged())
    .map(cell => Offer { picks: cell.picks, item: cell.items[0] })
}

// Where a shopper stands after making these first picks.
pub type Prospect = open(item_count: Size) | held_back | dead_end

pub fn prospect(page: Survey, picks: [Text]) -> Prospect {
  item_count = page.cells.count(cell => cell.picks.starts_with(picks) and not cell.is_flagged())
  if item_count > 0 { return :open(item_count) }
  if page.cells.any(cell => cell.picks.starts_with(picks)) { :held_back } else { :dead_end }
}

// Returns the item that a complete set of choices buys.
pub fn item_for(page: Survey, picks: [Text]) -> ItemId? {
  cell = try page.cells.first_where(cell => cell.picks == picks)
  if cell.is_flagged() { none } else { cell.items[0] }
}
