// What renaming an option does to the supplier's items.
part proofs/renaming

import ./names { Glossary, Names, name_from }
import ./report { Report }
import ./stock { Item, Stock }

// Returns the same items, with these names in place of any that their options had.
pub fn with_names(stock: Stock, names: Names) -> Stock {
  claim identical(result.names, names) and result.has_items_of(stock)

  glossary = Glossary(names)
  items = stock.items.map(item => renamed_item(item, glossary))
  Stock(copy stock.attributes, items, copy stock.spellings, names)
}

fn renamed_item(original: Item, glossary: Glossary) -> Item {
  claim result.is_same_as(original) and result.goes_by(glossary.names)

  var item = Item { sku: original.sku, name: original.name, price: original.price }
  for attribute, _ in original.values {
    invariant every done, shown in item.values {
      original.values.has(done)
        and not _rest.has(done)
        and item.supplied(done) == original.supplied(done)
        and glossary.names.shows(done, original.supplied(done), shown)
    }

    invariant every done, _ in item.replaced { item.values.has(done) }

    option = original.supplied(attribute)
    name = glossary.name_of(attribute, option)
    if name != option { item.replaced[attribute] = option }
    item.values[attribute] = name
  }

  item
}

// Each item that had the option `present` in `was` has this name in its place.
pub spec fn has_renamed(now: Stock, was: Stock, attribute: Str, present: Str, name: Str) -> Bool {
  now.items.size == was.items.size and every id, item in was.items {
    if item.value(attribute) == present { now.items[id].value(attribute) == name }
  }
}

// Returns the names as they'd be once the option that shoppers see as `present` was renamed.
pub fn names_after(stock: Stock, attribute: Str, present: Str, typed: Str) -> Names {
  claim if name_from(typed) is some(name) {
    every item in stock.items {
      if item.value(attribute) == present {
        result.name_for(attribute, item.supplied(attribute)) == name
      }
    }
  }

  var supplied = List<Text>()
  for at, item in stock.items {
    invariant every done in stock.items[..at] {
      if done.value(attribute) == present { supplied.has(done.supplied(attribute)) }
    }

    if item.value(attribute) == present { supplied.push(item.supplied(attribute)) }
  }

  var names = copy stock.names
  names.rename(attribute, present, supplied, typed)
  names
}

// Returns true if an item that had this option now shares one with an item that didn't.
pub fn has_joined_another(was: Stock, now: Stock, attribute: Str, option: Str) -> Bool {
  var ours = Set<Text>(), others = Set<Text>()
  for id, item in now.items {
    edit side = if was.items[id].value(attribute) == option { ours } else { others }
    side.add(item.value(attribute))
  }

  ours.has_any(others)
}

// Returns the options that picking may never lead to, each after its attribute. They're those that
// the whole page shares, and those with names, since a name can hold back all that's before it.
pub fn other_options(stock: Stock, report: Report) -> List<(Text, Text)> {
  require report.items.all(id => id < stock.items.size)

  // No name on the page is out of reach.
  claim every attribute in stock.attributes {
    every id in report.items {
      option = stock.items[id].value(attribute)
      option == stock.items[id].supplied(attribute) or result.has((copy attribute, copy option))
    }
  }

  stock.attributes.flat_map(attribute => {
    is_shared = not report.varying.has(attribute)
    options = report.items.filter_map(id => {
      option = stock.items[id].value(attribute)
      is_named = option != stock.items[id].supplied(attribute)
      if is_named or (is_shared and not option.is_empty()) { copy option } else { none }
    })

    Set.of(options).into_list().map(option => (copy attribute, copy option))
  })
}
