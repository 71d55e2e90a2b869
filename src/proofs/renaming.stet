// Why a name that's given is the one that the items show.
part of renaming

pub proof fn name_is_shown(
  now: Stock,
  was: Stock,
  names: Names,
  attribute: Str,
  present: Str,
  name: Str,
) {
  require now.has_items_of(was) and now.names == names
  require not present.is_empty()
  require every item in was.items {
    if item.value(attribute) == present {
      names.name_for(attribute, item.supplied(attribute)) == name
    }
  }

  claim has_renamed(now, was, attribute, present, name)

  prove every id, item in was.items {
    if item.values.has(attribute) and names.name_for(attribute, item.supplied(attribute)) == name {
      now.items[id].value(attribute) == name
    }
  } by {
    prove now.names.shows(attribute, item.supplied(attribute), now.items[id].value(attribute))
  }
}
