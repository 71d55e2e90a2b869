// An item matches a search if its text contains each of the search's words, in the form made here.
import unicode
import ./stock { Stock, visible_key }

// Returns each different word in lower case, with a space at every place where a match may start.
// So "T-Shirt" becomes " t- shirt", which contains " shirt" but not " hirt".
pub fn words(text: Str) -> List<Text> {
  key = visible_key(text)
  Set.of(unicode.words(key))
    .map(word => " " + word.replace("-", "- ").replace("/", "/ ").replace("_", "_ "))
}

// Returns the words of each item's SKU and name, and of every spelling of each of its options.
pub fn item_texts(stock: Stock) -> List<Text> {
  var option_texts = Map<(Text, Text), Text>()
  for option, spellings in stock.spellings {
    option_texts[option] = words(spellings.keys().join(" ")).join("")
  }

  stock.items.map(item => {
    options = item.values.map((attribute, option) => option_texts[(attribute, option)])
    words("{item.sku} {item.name}").join("") + options.join("")
  })
}
