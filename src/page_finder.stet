// Chooses which of a catalog's pages an incoming item belongs with. That choice is only tested, so
// whether the item may join the page is decided apart from it, in `Gathering.new`.
import ./catalog { Catalog }
import ./matches { Matches }
import ./product { Settings }
import ./stock { ItemId, Stock }

// Each list of pages is in the catalog's order.
pub type PageFinder {
  pages_by_product: Map<Text, List<Size>> = Map(),
  // For an attribute and an option, the pages that have the attribute on and an item with the
  // option.
  pages_by_option: Map<(Text, Text), List<Size>> = Map(),
  // For a product, each different set of attributes that its pages have off.
  switches_by_product: Map<Text, List<Set<Text>>> = Map(),
  // How many attributes each page has on.
  attribute_counts: List<Int> = [],
}

pub fn PageFinder.new(stock: Stock, catalog: Catalog, settings: Settings) -> PageFinder {
  var finder = PageFinder {}
  for page, items in catalog.items_by_page() {
    attributes = catalog.pages[page].switched_on()
    finder.attribute_counts.push(attributes.size)
    for id in items {
      item = stock.items[id]
      if settings.product_of(stock, item) is some(product) {
        finder.add_product(product, page, catalog.pages[page].switched_off)
      }

      for attribute in attributes {
        option = (copy attribute, copy item.value(attribute))
        edit pages = finder.pages_by_option.get_or_insert(option, [])
        if pages.last() != page { pages.push(page) }
      }
    }
  }

  finder
}

fn PageFinder.add_product(edit self, product: Str, page: Size, switched_off: Set<Text>) {
  edit pages = @pages_by_product.get_or_insert(product, [])
  if pages.last() == page { return }
  pages.push(page)
  @switches_by_product.get_or_insert(product, []).push_unique(switched_off)
}

// Of the pages that have the product, returns the first where the item matches another. Failing
// that, it's the first where the fewest of the item's options are new.
pub fn PageFinder.page_for(
  self,
  stock: Stock,
  matches: Matches,
  item: ItemId,
  product: Str,
) -> Size? {
  pages = try @pages_by_product.get(product)
  if pages.size == 1 { return pages[0] }

  matched = @switches_by_product[product].filter_map(switched_off => {
    matches.first_page(stock, pages, switched_off, item)
  })

  if matched.min() is some(page) { return page }

  // Grouped by color, a product is on thousands of pages. That's too many to look an option up in
  // each.
  var new_counts = copy @attribute_counts
  for attribute, option in stock.items[item].values {
    for page in @pages_by_option.get((attribute, option)) else [] { new_counts[page] -= 1 }
  }

  pages.min_by(page => new_counts[page])
}
