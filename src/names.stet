// The names that the worker has given to options, for shoppers to see in place of the supplier's.
import ./stock { is_blank_key, option_key, tidy }

// For each attribute, the name for each option's key. A key holds for a later delivery that spells
// the option another way.
pub data Names { given: Map<Text, Map<Text, Text>> = Map() }

// Renames the option that shoppers see as `present`. The supplier has it as these options, which
// are several if earlier names have made them one. A blank name takes their names away.
pub fn Names.rename(edit self, attribute: Str, present: Str, supplied: [Text], typed: Str) {
  name = tidy(typed)
  name_key = option_key(name)
  edit given = @given.get_or_insert(attribute, Map())
  if is_blank_key(name_key) {
    given.retain((_, other) => other != present)
  } else {
    // This reaches options that aren't in this delivery, and leaves no two names that look alike.
    for key in given.keys() {
      if given[key] == present or option_key(given[key]) == name_key { given[key] = name }
    }

    for option in supplied { given[option_key(option)] = name }
  }

  if given.is_empty() { @given.swap_remove(attribute) }
}

// What shoppers see for each of the supplier's options.
pub type Glossary { by_attribute: Map<Text, Map<Text, Text>> }

// An option that has no name, but looks like one that was given, is spelled as that is. Otherwise a
// shopper would have to choose between "Navy" and "NAVY".
pub fn Glossary.new(names: Names) -> Glossary {
  var by_attribute = Map<Text, Map<Text, Text>>()
  for attribute, given in names.given {
    var shown = copy given
    for _, name in given {
      key = option_key(name)
      if not shown.has(key) { shown[key] = name }
    }

    by_attribute[attribute] = shown
  }

  Glossary { by_attribute }
}

pub fn Glossary.name_of(self, attribute: Str, option: Str) -> Text {
  shown = @by_attribute.get(attribute) else return option
  shown.get(option_key(option)) else option
}
