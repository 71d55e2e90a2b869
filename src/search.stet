// An item matches a search if its text contains each of the search's words, in the form made here.
import unicode
import ./names { Glossary }
import ./stock { Stock }
import ./text_rules { visible_key }

// Returns each different word in lower case, with a space at every place where a match may start.
// So "T-Shirt" becomes " t- shirt", which contains " shirt" but not " hirt".
pub fn words(text: Str) -> List<Text> {
  key = visible_key(text)
  Set.of(unicode.words(key))
    .map(word => " " + word.replace("-", "- ").replace("/", "/ ").replace("_", "_ "))
}

// Returns the words of each item's SKU and name, and of its options' names and spellings.
pub fn item_texts(stock: Stock) -> List<Text> {
  glossary = Glossary(stock.names)
  var option_texts = Map<(Text, Text), Text>()
  for (attribute, option), spellings in stock.spellings {
    name = glossary.name_of(attribute, option)
    text = words("{name} {spellings.keys().join(" ")}").join("")
    option_texts.get_or_insert((attribute, name), "").add(text)
  }

  stock.items.map(item => {
    options = item.values.map((attribute, option) => option_texts[(attribute, option)])
    words("{item.sku} {item.name}").join("") + options.join("")
  })
}
