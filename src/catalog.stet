// The product pages, which page each item is on, and the names that options go by.
import ./names { Names }
import ./stock { ItemId, Stock }

// `order` has every attribute, so that one which stops varying keeps its place for when it varies
// again. Shoppers aren't asked about those that are `switched_off`.
pub type Page {
  pub title: Text,
  pub readonly order: List<Text>,
  pub readonly switched_off: Set<Text>,
}
  // A page has no attribute twice, and keeps those that it began with.
  claim @order.all_distinct(attribute => attribute)
  claim every attribute in @switched_off { @order.has(attribute) }
  claim every method { is_permutation(@order, old @order) }

pub fn Page.new(stock: Stock, title: Str) -> Page {
  claim result.title == title and result.order == stock.attributes
  claim result.switched_off.is_empty()

  Page { title, order: stock.attributes, switched_off: Set() }
}

// The page has the supplier's attributes, and as much of this order and these switches as applies.
pub spec fn Page.is_arranged_as(
  self,
  stock: Stock,
  title: Str,
  order: [Text],
  switched_off: [Text],
) -> Bool {
  @title == title
    and is_permutation(@order, stock.attributes)
    and (if is_permutation(order, stock.attributes) { @order == order })
    and every attribute: Text {
      @switched_off.has(attribute)
        == (switched_off.has(attribute) and stock.attributes.has(attribute))
    }
}

// Makes a page with this order and these switches, which may be from an earlier delivery. An
// attribute that the supplier doesn't have is forgotten, and one that `order` lacks comes last.
pub fn Page.arranged(stock: Stock, title: Str, order: [Text], switched_off: [Text]) -> Page {
  claim result.is_arranged_as(stock, title, order, switched_off)

  Page {
    title,
    order: in_order(stock.attributes, order),
    switched_off: Set.of(switched_off).intersection(Set.of(stock.attributes)),
  }
}

// Returns the attributes, with those that `order` names first, and in its order.
fn in_order(attributes: [Text], order: [Text]) -> List<Text> {
  proved require attributes.all_distinct(attribute => attribute)
  claim is_permutation(result, attributes)
  claim if is_permutation(order, attributes) { result == order }

  var named = List<Text>(), left = Set.of(attributes)
  for at, attribute in order {
    invariant named.all_distinct(each => each)
    invariant every each: Text {
      left.has(each) == (attributes.has(each) and not named.has(each))
    }

    invariant every each in named { attributes.has(each) }
    invariant if is_permutation(order, attributes) { named == order[..at] }

    if left.swap_remove(attribute) { named.push(attribute) }
  }

  named + attributes.filter(attribute => left.has(attribute))
}

// The attributes that shoppers may be asked about.
pub spec fn Page.asked(self) -> [Text] {
  @order.filter(attribute => not @switched_off.has(attribute))
}

pub fn Page.switched_on(self) -> List<Text> {
  claim result == @asked()

  @order.filter(attribute => not @switched_off.has(attribute))
}

pub fn Page.toggle(edit self, attribute: Str) {
  require @order.has(attribute)
  claim @title == old @title and @order == old @order
  claim every other: Text {
    @switched_off.has(other) == ((old @switched_off).has(other) != (other == attribute))
  }

  if not @switched_off.swap_remove(attribute) { @switched_off.add(attribute) }
}

pub fn Page.swap(edit self, first: Str, second: Str) {
  claim @title == old @title and identical(@switched_off, old @switched_off)
  claim every at, before in old @order {
    @order[at] == if before == first { second } else if before == second { first } else { before }
  }

  @order.swap(@position_of(first), @position_of(second))
}

fn Page.position_of(self, attribute: Str) -> Size {
  @order.find(attribute) else panic("a page has every attribute")
}

// `homes` has the position of each item's page, or none for an item that isn't on a page. Pages
// keep no lists of their own, so there's no way to write down an item that's on two.
pub type Catalog {
  pub readonly pages: List<Page>,
  pub readonly homes: List<Size?>,
  pub names: Names = Names {},
}
  // No item is left on a page that doesn't exist.
  claim every home in @homes {
    if home is some(page) { page < @pages.size }
  }

// The catalog is for these items, and each page has each of their attributes once.
pub spec fn Catalog.fits(self, stock: Stock) -> Bool {
  @homes.size == stock.items.size
    and @pages.all(page => is_permutation(page.order, stock.attributes))
}

pub fn Catalog.new(item_count: Size) -> Catalog {
  Catalog { pages: [], homes: List.filled(item_count, none) }
}

// The list has exactly the items whose home this is, each once and in the supplier's order.
pub spec fn Catalog.has_exactly(self, home: Size?, items: [ItemId]) -> Bool {
  (every item in items { item < @homes.size and @homes[item] == home })
    and (every item in 0..@homes.size {
      if @homes[item] == home { items.has(item) }
    })
    and (every i in 0..items.size {
      every j in 0..i { items[j] < items[i] }
    })
}

// Returns the items on a page in the supplier's order, or with none, the items that aren't on one.
pub fn Catalog.items_on(self, home: Size?) -> List<ItemId> {
  claim @has_exactly(home, result)

  var items = List<ItemId>()
  for item, found in @homes {
    if found == home { items.push(item) }
  }

  items
}

// Returns the items of every page, for the cost of finding those of one.
pub fn Catalog.items_by_page(self) -> List<List<ItemId>> {
  claim result.size == @pages.size and every page, items in result { @has_exactly(page, items) }

  var lists = List.filled(@pages.size, List<ItemId>())
  for item, home in @homes {
    if home is some(page) { lists[page].push(item) }
  }

  lists
}

// Adds an empty page, and returns its position.
pub fn Catalog.add_page(edit self, take page: Page) -> Size {
  claim result == (old @pages).size and @pages == old @pages + [page]
  claim @homes == old @homes

  @pages.push(page)
  @pages.size - 1
}

pub fn Catalog.set_page(edit self, at: Size, take page: Page) {
  require at < @pages.size
  claim identical(@pages, (old @pages).with_item_at(at, old page)) and @homes == old @homes

  @pages[at] = page
}

// Puts these items on a page, or with none, takes them off their pages.
pub fn Catalog.move(edit self, items: [ItemId], home: Size?) {
  require items.all(item => item < @homes.size)
  require if home is some(page) { page < @pages.size }
  claim @pages == old @pages and @homes.size == (old @homes).size
  claim every item in 0..@homes.size {
    @homes[item] == if items.has(item) { home } else { (old @homes)[item] }
  }

  for item in items { @homes[item] = home }
}

// The page's items are no longer on a page, and every other item stays with the page that it had.
pub fn Catalog.remove_page(edit self, at: Size) {
  require at < @pages.size
  claim @pages == (old @pages).without(at) and @homes.size == (old @homes).size
  claim every item, before in old @homes {
    match before {
      some(page) if page < at => @homes[item] == some(page)
      some(page) if page > at => @homes[item] == some(page - 1)
      else => @homes[item] is none
    }
  }

  @homes = @homes.map(home => {
    page = try home
    if page == at { none } else if page > at { page - 1 } else { page }
  })

  @pages.remove(at)
}

pub data Part { title: Text, items: List<ItemId> }

// The page of `before` at this position has been replaced by one for each part.
pub spec fn Catalog.is_split_of(self, before: Catalog, at: Size, parts: [Part]) -> Bool {
  at < before.pages.size
    and @pages.size == before.pages.size + parts.size - 1
    and @homes.size == before.homes.size
    and @pages[..at] == before.pages[..at]
    and @pages[at + parts.size..] == before.pages[at + 1..]
    // Each new page has its part's title, and the original's order and switches.
    and (every offset, part in parts {
      @pages[at + offset].title == part.title
        and @pages[at + offset].order == before.pages[at].order
        and identical(@pages[at + offset].switched_off, before.pages[at].switched_off)
    })
    // The page's items are all on the new pages, and every other item stays with the page that it
    // had.
    and (every item, home in before.homes {
      match home {
        some(page) if page == at => @homes[item] is some(now) and at <= now < at + parts.size
        some(page) if page > at => @homes[item] is some(now) and now == page + parts.size - 1
        else => @homes[item] == home
      }
    })
    // An item that's in a part is on the page of a part that has it.
    and every part in parts {
      every item in part.items {
        @homes.get(item) is some(some(now))
          and at <= now < at + parts.size
          and parts[now - at].items.has(item)
      }
    }
}

// Replaces a page by one for each part, in its place and with its choices.
pub fn Catalog.split_page(edit self, at: Size, parts: [Part]) {
  require at < @pages.size and not parts.is_empty()
  require parts.all(part => part.items.all(item => item < @homes.size and @homes[item] == some(at)))
  claim @is_split_of(old self, at, parts)

  original = copy @pages[at]
  pages = parts.map(part => Page { ..original, title: part.title })
  var homes: List<Size?> = @homes.map(home => {
    page = home else return none
    if page > at { page + parts.size - 1 } else { page }
  })

  for offset, part in parts {
    for item in part.items { homes[item] = at + offset }
  }

  @pages.replace_range(at, at + 1, pages)
  @homes = homes
}
