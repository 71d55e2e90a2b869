// The names that the worker has given to options, for shoppers to see in place of the supplier's.
import ./text_rules { is_blank_key, option_key, tidy }

// For each attribute, the name for each option's key. A key holds for a later delivery that spells
// the option another way.
pub data Names { given: Map<Text, Map<Text, Text>> = Map() }

// Unlike `option_key`, which isn't proved to return, this has a value for every option.
spec fn known_key(option: Str) -> Text? {
  if option_key(option) returns _ { option_key(option) } else { none }
}

pub spec fn Names.name_for(self, attribute: Str, option: Str) -> Text? {
  given = try @given.get(attribute)
  given.get(try known_key(option))
}

// Shoppers see exactly the name that the supplier's option was given. If it has none, they see
// something that they can't tell from the option.
pub spec fn Names.shows(self, attribute: Str, option: Str, shown: Str) -> Bool {
  opaque
  if @name_for(attribute, option) is some(name) {
    shown == name
  } else {
    known_key(shown) == known_key(option)
  }
}

// Returns the name that was typed, or none if it's blank.
pub fn name_from(typed: Str) -> Text? {
  name = tidy(typed)
  if is_blank_key(option_key(name)) { none } else { name }
}

// Renames the option that shoppers see as `present`. The supplier has it as these options, which
// are several if earlier names have made them one. A blank name takes their names away.
pub fn Names.rename(edit self, attribute: Str, present: Str, supplied: [Text], typed: Str) {
  claim if name_from(typed) is some(name) {
    every option in supplied { @name_for(attribute, option) == name }
  }

  edit given = @given.get_or_insert(attribute, Map())
  if name_from(typed) is some(name) {
    // This reaches options that aren't in this delivery, and leaves no two names that look alike.
    name_key = option_key(name)
    for key in given.keys() {
      if given[key] == present or option_key(given[key]) == name_key { given[key] = name }
    }

    for at, option in supplied {
      invariant every done in supplied[..at] {
        known_key(done) is some(key) and given.get(key) == name
      }

      given[option_key(option)] = name
    }
  } else {
    given.retain((_, other) => other != present)
  }

  if given.is_empty() { @given.swap_remove(attribute) }
}

// What shoppers see for each of the supplier's options.
pub type Glossary { pub readonly names: Names, by_attribute: Map<Text, Map<Text, Text>> }
  claim every attribute, _ in @names.given { @by_attribute.has(attribute) }
  claim every attribute, shown in @by_attribute {
    @names.given.get(attribute) is some(given) and only_adds_alike(shown, given)
  }

spec fn only_adds_alike(shown: Map<Text, Text>, given: Map<Text, Text>) -> Bool {
  (every key, name in given { shown.get(key) == name })
    and every key, name in shown { given.has(key) or known_key(name) == key }
}

// An option that has no name, but looks like one that was given, is spelled as that is. Otherwise a
// shopper would have to choose between "Navy" and "NAVY".
pub fn Glossary.new(names: Names) -> Glossary {
  claim identical(result.names, names)

  var by_attribute = Map<Text, Map<Text, Text>>()
  for attribute, given in names.given {
    var shown = copy given
    for _, name in given {
      invariant only_adds_alike(shown, given)

      key = option_key(name)
      if not shown.has(key) { shown[key] = name }
    }

    by_attribute[attribute] = shown
  }

  Glossary { names, by_attribute }
}

pub fn Glossary.name_of(self, attribute: Str, option: Str) -> Text {
  claim @names.shows(attribute, option, result)

  shown = @by_attribute.get(attribute) else return option
  shown.get(option_key(option)) else option
}
