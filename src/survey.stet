// What a page's items mean for a shopper: which choices there are, and where each set of them
// leads.
part proofs/survey

import ./option_order
import ./stock { ItemId, Stock }

pub data Choice { attribute: Text, options: List<Text> }

// A complete set of choices that at least one item has. `picks` has an option for each choice.
pub data Cell { picks: List<Text>, items: List<ItemId> }

// A cell's items are flagged if there are several, since the choices can't tell them apart.
pub fn Cell.is_flagged(self) -> Bool { @items.size > 1 }

pub type Survey { pub readonly choices: List<Choice>, pub readonly cells: List<Cell> }
  claim every cell in @cells { cell.picks.size == @choices.size and cell.items.size > 0 }
  // No set of choices leads to two cells.
  claim every i in 0..@cells.size {
    every j in 0..i { @cells[i].picks != @cells[j].picks }
  }

pub spec fn value_of(stock: Stock, item: Int, attribute: Str) -> Str {
  if 0 <= item < stock.items.size { stock.items[item].values.get(attribute) else "" } else { "" }
}

// Two of these items have different values for the attribute.
pub spec fn differ(stock: Stock, items: [ItemId], attribute: Str) -> Bool {
  any a in items {
    any b in items {
      value_of(stock, a, attribute) != value_of(stock, b, attribute)
    }
  }
}

// The two items have the same value for each of these attributes.
pub spec fn agree(stock: Stock, a: Int, b: Int, attributes: [Text]) -> Bool {
  every attribute in attributes {
    value_of(stock, a, attribute) == value_of(stock, b, attribute)
  }
}

// The picks that describe an item, which are its own values for the choices.
pub spec fn description(stock: Stock, item: Int, choices: [Choice]) -> [Text] {
  choices.map(choice => copy value_of(stock, item, choice.attribute))
}

// The choice lists each value that one of these items has, once, and nothing else.
pub spec fn has_exact_options(stock: Stock, items: [ItemId], choice: Choice) -> Bool {
  choice.options.all_distinct(option => option)
    and items.all(
      item => choice.options.any(option => option == value_of(stock, item, choice.attribute))
    )
    and choice.options.all(
      option => items.any(item => option == value_of(stock, item, choice.attribute))
    )
}

// The choices are exactly those of the attributes that vary, each with the items' own options.
pub spec fn has_exact_choices(
  page: Survey,
  stock: Stock,
  items: [ItemId],
  attributes: [Text],
) -> Bool {
  page.choices.map(choice => choice.attribute)
      == attributes.filter(attribute => differ(stock, items, attribute))
    and page.choices.all(choice => has_exact_options(stock, items, choice))
}

// A cell has exactly the items that its picks describe, and every item is in a cell.
pub spec fn has_exact_cells(page: Survey, stock: Stock, items: [ItemId]) -> Bool {
  page.cells.all(
    cell => cell.items == items.filter(item => description(stock, item, page.choices) == cell.picks)
  )
    and items.all(
      item => page.cells.any(cell => description(stock, item, page.choices) == cell.picks)
    )
}

pub spec fn items_in(cells: [Cell]) -> [ItemId] { cells.flat_map(cell => cell.items) }

// Another of these items has the same picks as this one.
pub spec fn has_twin(stock: Stock, items: [ItemId], choices: [Choice], item: Int) -> Bool {
  items.count(other => description(stock, other, choices) == description(stock, item, choices)) > 1
}

// Surveys a page that has these items, and may ask about these attributes, in this order.
pub fn Survey.new(stock: Stock, items: [ItemId], attributes: [Text]) -> Survey {
  require items.all(item => item < stock.items.size)
  claim has_exact_choices(result, stock, items, attributes)
  claim has_exact_cells(result, stock, items)

  choices = choices_for(stock, items, attributes)
  Survey { cells: cells_for(stock, items, choices), choices }
}

fn choices_for(stock: Stock, items: [ItemId], attributes: [Text]) -> List<Choice> {
  require items.all(item => item < stock.items.size)
  claim result.map(choice => choice.attribute)
    == attributes.filter(attribute => differ(stock, items, attribute))
  claim every choice in result { has_exact_options(stock, items, choice) }

  asked = attributes.filter(attribute => varies(stock, items, attribute))
  asked.map(attribute => choice_of(stock, items, attribute))
}

pub fn varies(stock: Stock, items: [ItemId], attribute: Str) -> Bool {
  require items.all(item => item < stock.items.size)
  claim result == differ(stock, items, attribute)

  items.any(item => stock.items[item].value(attribute) != stock.items[items[0]].value(attribute))
}

fn choice_of(stock: Stock, items: [ItemId], attribute: Str) -> Choice {
  claim result.attribute == attribute and has_exact_options(stock, items, result)

  var values = Set<Text>()
  for at, item in items {
    invariant every option: Text {
      values.has(option) == items[..at].any(done => option == value_of(stock, done, attribute))
    }

    values.add(stock.items[item].value(attribute))
  }

  prove every item in items { values.has(value_of(stock, item, attribute)) }
  found = values.into_list()
  prove every item in items { found.has(value_of(stock, item, attribute)) }
  prove every item in items {
    any option in found { option == value_of(stock, item, attribute) }
  }

  prove every option in found {
    any item in items { option == value_of(stock, item, attribute) }
  }

  spec unsorted = found
  options = option_order.sorted(found)
  proof permutation_has_same_items(options, unsorted)
  Choice { attribute, options }
}

fn cells_for(stock: Stock, items: [ItemId], choices: [Choice]) -> List<Cell> {
  require items.all(item => item < stock.items.size)
  claim every cell in result { cell.picks.size == choices.size and cell.items.size > 0 }
  claim every i in 0..result.size {
    every j in 0..i { result[i].picks != result[j].picks }
  }

  claim every cell in result {
    cell.items == items.filter(item => description(stock, item, choices) == cell.picks)
  }

  claim every item in items {
    any cell in result { description(stock, item, choices) == cell.picks }
  }

  var groups = Map<List<Text>, List<ItemId>>()
  for at, item in items {
    invariant every picks, group in groups {
      group.size > 0
        and picks.size == choices.size
        and group == items[..at].filter(done => description(stock, done, choices) == picks)
    }

    invariant every done in items[..at] { groups.has(description(stock, done, choices)) }

    groups.get_or_insert(picks_of(stock, item, choices), []).push(item)
  }

  groups.map((picks, group) => Cell { picks, items: group })
}

fn picks_of(stock: Stock, item: ItemId, choices: [Choice]) -> List<Text> {
  require item < stock.items.size
  claim description(stock, item, choices) == result

  choices.map(choice => copy stock.items[item].value(choice.attribute))
}

pub fn Survey.flagged_items(self) -> List<ItemId> {
  claim every item in result {
    any cell in @cells { cell.items.size > 1 and cell.items.has(item) }
  }

  claim every cell in @cells {
    if cell.items.size > 1 {
      every item in cell.items { result.has(item) }
    }
  }

  @cells.filter(cell => cell.is_flagged()).flat_map(cell => cell.items)
}

// Returns each choice without which the others would still tell the same items apart.
pub fn Survey.redundant_choices(self) -> List<Text> {
  var redundant = List<Text>()
  for at, choice in @choices {
    var seen = Set<(List<Text>, List<Text>)>()
    if @cells.all(cell => seen.put((copy cell.picks[..at], copy cell.picks[at + 1..]))) {
      redundant.push(choice.attribute)
    }
  }

  redundant
}
