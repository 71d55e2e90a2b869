// Finds which of a catalog's pages an incoming item would join.
import ./catalog { Catalog }
import ./product { Settings }
import ./stock { Item, Stock }

// Each list of pages is in the catalog's order.
pub type PageFinder {
  pages_by_product: Map<Text, List<Size>> = Map(),
  // For an attribute and an option, the pages that have the attribute on and an item with the
  // option.
  pages_by_option: Map<(Text, Text), List<Size>> = Map(),
  // How many attributes each page has on.
  attribute_counts: List<Int> = [],
}

pub fn PageFinder.new(stock: Stock, catalog: Catalog, settings: Settings) -> PageFinder {
  var finder = PageFinder {}
  for page, items in catalog.items_by_page() {
    attributes = catalog.pages[page].switched_on()
    finder.attribute_counts.push(attributes.size)
    for id in items {
      item = stock.items[id]
      if settings.product_of(item) is some(product) {
        add_page(edit finder.pages_by_product.get_or_insert(product, []), page)
      }

      for attribute in attributes {
        option = (copy attribute, copy item.value(attribute))
        add_page(edit finder.pages_by_option.get_or_insert(option, []), page)
      }
    }
  }

  finder
}

fn add_page(edit pages: List<Size>, page: Size) {
  if pages.last() != page { pages.push(page) }
}

// Of the pages that have the product, returns the first where the fewest of the item's options are
// new.
pub fn PageFinder.page_for(self, item: Item, product: Str) -> Size? {
  pages = try @pages_by_product.get(product)
  if pages.size == 1 { return pages[0] }

  // Grouped by color, a product is on thousands of pages. That's too many to look an option up in
  // each.
  var new_counts = copy @attribute_counts
  for attribute, option in item.values {
    for page in @pages_by_option.get((attribute, option)) else [] { new_counts[page] -= 1 }
  }

  pages.min_by(page => new_counts[page])
}
