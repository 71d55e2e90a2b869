// What a page's items mean for a shopper: which choices there are, and where each set of them
// leads.
import ./option_order
import ./stock { ItemId, Stock }

pub data Choice { attribute: Text, options: List<Text> }

// A complete set of choices that at least one item has. `picks` has an option for each choice.
pub data Cell { picks: List<Text>, items: List<ItemId> }

// A cell's items are flagged if there are several, since the choices can't tell them apart.
pub fn Cell.is_flagged(self) -> Bool { @items.size > 1 }

pub type Survey { pub readonly choices: List<Choice>, pub readonly cells: List<Cell> }
  claim every cell in @cells { cell.picks.size == @choices.size and cell.items.size > 0 }
  // No set of choices leads to two cells.
  claim every i in 0..@cells.size {
    every j in 0..i { @cells[i].picks != @cells[j].picks }
  }

// Surveys a page that has these items, and may ask about these attributes, in this order.
pub fn Survey.new(stock: Stock, items: [ItemId], attributes: [Text]) -> Survey {
  require items.all(item => item < stock.items.size)

  asked = attributes.filter(attribute => varies(stock, items, attribute))
  choices =
    asked.map(attribute => Choice { attribute, options: options_of(stock, items, attribute) })
  groups = items.group_by(item => picks_of(stock, item, asked))
  Survey { choices, cells: groups.map((picks, group) => Cell { picks, items: group }) }
}

pub fn varies(stock: Stock, items: [ItemId], attribute: Str) -> Bool {
  require items.all(item => item < stock.items.size)

  items.any(item => stock.items[item].value(attribute) != stock.items[items[0]].value(attribute))
}

pub fn options_of(stock: Stock, items: [ItemId], attribute: Str) -> List<Text> {
  var values = Set<Text>()
  for item in items { values.add(stock.items[item].value(attribute)) }
  option_order.sorted(values.into_list())
}

fn picks_of(stock: Stock, item: ItemId, attributes: [Text]) -> List<Text> {
  attributes.map(attribute => copy stock.items[item].value(attribute))
}

pub fn Survey.item_count(self) -> Int { @cells.sum(cell => cell.items.size) }

pub fn Survey.flagged_items(self) -> List<ItemId> {
  @cells.filter(cell => cell.is_flagged()).flat_map(cell => cell.items)
}

// Returns each choice that could be dropped, by itself, without flagging any more items.
pub fn Survey.redundant_choices(self) -> List<Text> {
  var redundant = List<Text>()
  for at, choice in @choices {
    var seen = Set<(List<Text>, List<Text>)>()
    if @cells.all(cell => seen.put((copy cell.picks[..at], copy cell.picks[at + 1..]))) {
      redundant.push(choice.attribute)
    }
  }

  redundant
}
