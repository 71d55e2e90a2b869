// Which product an item belongs to, and the page that a new product gets.
import ./catalog { Page }
import ./short_name
import ./stock { Item, Stock }
import ./text_rules { is_blank_key, option_key }

// Items are grouped `by` an attribute, or with none, by name.
pub data Settings { by: Text? = none, switched_off: Set<Text> = Set() }

// Returns a key that the items of one product share, or none if what they're grouped by is blank.
pub fn Settings.product_of(self, stock: Stock, item: Item) -> Text? {
  key = if @by is some(attribute) { copy item.value(attribute) } else { @name_key(stock, item) }
  if key.is_empty() { none } else { key }
}

pub fn Settings.new_page(self, stock: Stock, first: Item) -> Page {
  title = if @by is some(attribute) and @name_key(stock, first).is_empty() {
    copy first.value(attribute)
  } else {
    @short_name(stock, first)
  }

  Page.arranged(stock, title, stock.attributes, @switched_off.keys())
}

fn Settings.short_name(self, stock: Stock, item: Item) -> Text {
  short_name.of(stock, item, @switched_off)
}

// It's empty for a name that would be a blank if it were an option.
fn Settings.name_key(self, stock: Stock, item: Item) -> Text {
  key = option_key(@short_name(stock, item))
  if is_blank_key(key) { "" } else { key }
}
