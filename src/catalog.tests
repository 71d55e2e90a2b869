import ./samples { Shop, stock_from_table }

fn page_named(title: Str) -> Page { Page(stock_from_table("color,size"), title) }

fn tees_and_pans() -> Catalog {
  var catalog = Catalog.new(5)
  catalog.move([0, 1], catalog.add_page(page_named("Tee")))
  catalog.move([3, 2], catalog.add_page(page_named("Pan")))
  catalog
}

test "an item that's moved leaves the page that it was on" {
  var catalog = tees_and_pans()
  catalog.move([1], 1)
  catalog.move([3], none)
  expect catalog.items_on(0) == [0] and catalog.items_on(1) == [1, 2]
  expect catalog.items_on(none) == [3, 4]
}

test "removing a page frees its items, and the later pages keep theirs" {
  var catalog = tees_and_pans()
  catalog.remove_page(0)
  expect catalog.pages.map(page => page.title) == ["Pan"]
  expect catalog.items_on(0) == [2, 3] and catalog.items_on(none) == [0, 1, 4]
}

test "a split's pages take the place of the original, and the later pages keep their items" {
  var catalog = tees_and_pans()
  var tee = page_named("Tee")
  tee.swap("color", "size")
  tee.toggle("color")
  catalog.set_page(0, tee)
  catalog.split_page(0, [Part { title: "Blue", items: [1] }, Part { title: "Red", items: [0] }])
  expect catalog.pages.map(page => page.title) == ["Blue", "Red", "Pan"]
  expect catalog.homes == [some(1), some(0), some(2), some(2), none]
  expect catalog.pages[1].order == ["size", "color"] and catalog.pages[1].switched_on() == ["size"]
}

test "a restored page has each attribute once, whatever the file says" {
  stock = stock_from_table("color,size,fit,lid")
  page = Page.arranged(stock, "Tee", ["lid", "gone", "size", "lid"], ["gone", "fit", "fit"])
  expect page.order == ["lid", "size", "color", "fit"] and page.switched_off.keys() == ["fit"]
}

test "the items of all pages at once are those of each page" (shop: Shop) {
  catalog = shop.catalog()
  expect catalog.items_by_page() == List.filled_by(3, page => catalog.items_on(page))
}
