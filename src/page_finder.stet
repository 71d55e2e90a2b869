// Finds which of a catalog's pages an incoming item would join, or be left out of.
import ./catalog { Catalog }
import ./product { Settings }
import ./stock { Item, Stock }

// Some attributes, and an option for each.
type Combination = (List<Text>, List<Text>)

// Each list of pages is in the catalog's order.
pub type PageFinder {
  pages_by_product: Map<Text, List<Size>> = Map(),
  // For an attribute and an option, the pages that have the attribute on and an item with the
  // option.
  pages_by_option: Map<(Text, Text), List<Size>> = Map(),
  // For a product, each different list of attributes that its pages have on.
  attributes_by_product: Map<Text, Set<List<Text>>> = Map(),
  // The pages that have just these attributes on, and an item with these options.
  pages_by_combination: Map<Combination, List<Size>> = Map(),
  // How many attributes each page has on.
  attribute_counts: List<Int> = [],
}

pub fn PageFinder.new(stock: Stock, catalog: Catalog, settings: Settings) -> PageFinder {
  var finder = PageFinder {}
  for page, items in catalog.items_by_page() {
    attributes = catalog.pages[page].switched_on().sorted()
    finder.attribute_counts.push(attributes.size)
    for id in items {
      item = stock.items[id]
      if settings.product_of(stock, item) is some(product) {
        add_page(edit finder.pages_by_product.get_or_insert(product, []), page)
        finder.attributes_by_product.get_or_insert(product, Set()).add(attributes)
      }

      combination = combination_of(item, attributes)
      add_page(edit finder.pages_by_combination.get_or_insert(combination, []), page)
      for attribute in attributes {
        option = (copy attribute, copy item.value(attribute))
        add_page(edit finder.pages_by_option.get_or_insert(option, []), page)
      }
    }
  }

  finder
}

fn add_page(edit pages: List<Size>, page: Size) {
  if pages.last() != page { pages.push(page) }
}

fn combination_of(item: Item, attributes: [Text]) -> Combination {
  (copy attributes, attributes.map(attribute => copy item.value(attribute)))
}

// Of the pages that have the product, returns the first where the item matches another. Failing
// that, it's the first where the fewest of the item's options are new.
pub fn PageFinder.page_for(self, item: Item, product: Str) -> Size? {
  pages = try @pages_by_product.get(product)
  if pages.size == 1 { return pages[0] }

  matched = @attributes_by_product[product].filter_map(attributes => {
    first_in_both(pages, try @pages_by_combination.get(combination_of(item, attributes)))
  })

  if matched.min() is some(page) { return page }

  // Grouped by color, a product is on thousands of pages. That's too many to look an option up in
  // each.
  var new_counts = copy @attribute_counts
  for attribute, option in item.values {
    for page in @pages_by_option.get((attribute, option)) else [] { new_counts[page] -= 1 }
  }

  pages.min_by(page => new_counts[page])
}

// Both lists are in order.
fn first_in_both(ours: [Size], theirs: [Size]) -> Size? {
  var i = 0, j = 0
  while i < ours.size and j < theirs.size {
    if ours[i] == theirs[j] { return ours[i] }
    if ours[i] < theirs[j] { i += 1 } else { j += 1 }
  }

  none
}
