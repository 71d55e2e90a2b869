// The supplier's items.
import ./names { Names }

// An item's position in the supplier's list.
pub type ItemId = Size

pub data Item {
  sku: Text,
  name: Text = "",
  price: Text = "",
  // Each attribute's option, as shoppers see it.
  values: Map<Text, Text> = Map(),
  // The supplier's own option, for each attribute where a name has taken its place.
  replaced: Map<Text, Text> = Map(),
}

pub type Stock {
  pub readonly attributes: List<Text>,
  pub readonly items: List<Item>,
  // For each attribute and each of the supplier's options, every way that the file writes it.
  pub readonly spellings: Map<(Text, Text), Set<Text>>,
  // The names that the items' options go by.
  pub readonly names: Names,
}
  // No attribute is named twice, and a SKU identifies one item.
  claim @attributes.all_distinct(attribute => attribute)
  claim @items.all_distinct(item => item.sku)
  // Every option goes by the name that it was given.
  claim go_by(@items, @names)

pub fn Stock.new(
  take attributes: List<Text>,
  take items: List<Item>,
  take spellings: Map<(Text, Text), Set<Text>>,
  take names: Names = Names {},
) -> Stock {
  proved require attributes.all_distinct(attribute => attribute)
  proved require items.all_distinct(item => item.sku) and go_by(items, names)

  Stock { attributes, items, spellings, names }
}

pub spec fn go_by(items: [Item], names: Names) -> Bool {
  opaque
  every item in items { item.goes_by(names) }
}

pub spec fn Item.goes_by(self, names: Names) -> Bool {
  every attribute, shown in @values { names.shows(attribute, @supplied(attribute), shown) }
}

// The two differ only in what their options are called.
pub spec fn Stock.has_items_of(self, other: Stock) -> Bool {
  @attributes == other.attributes
    and @items.size == other.items.size
    and every id, item in @items { item.is_same_as(other.items[id]) }
}

pub spec fn Item.is_same_as(self, other: Item) -> Bool {
  (@sku, @name, @price) == (other.sku, other.name, other.price)
    and (every attribute, _ in @values { other.values.has(attribute) })
    and every attribute, _ in other.values {
      @values.has(attribute) and @supplied(attribute) == other.supplied(attribute)
    }
}

// An attribute that the supplier left blank, such as a pan's sleeve length, has the value "".
pub fn Item.value(self, attribute: Str) -> Str { @values.get(attribute) else "" }

// Returns the option as the supplier has it, whatever name it has been given.
pub fn Item.supplied(self, attribute: Str) -> Str {
  @replaced.get(attribute) else @value(attribute)
}
