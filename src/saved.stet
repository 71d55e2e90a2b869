// The grouped catalog as JSON, for a store to sell from and for the worker to open again.
part proofs/saved

import json { Json }
import ./catalog { Catalog, Page }
import ./names { Names }
import ./renaming
import ./report { Report }
import ./shop
import ./stock { Item, ItemId, Stock }
import ./survey { Cell, Choice, Survey, description, items_in }

data Document {
  pages: List<SavedPage>,
  not_on_a_page: List<Text>,
  // It's left out if there are none, so that a catalog from before names isn't out of date.
  option_names: Map<Text, Map<Text, Text>>? = none,
}

Document is Json { is_saved = true }

data SavedPage {
  title: Text,
  choices: List<Choice>,
  for_sale: List<SavedItem>,
  flagged: List<SavedItem>,
  attribute_order: List<Text>,
  switched_off: List<Text>,
}

data SavedItem { sku: Text, name: Text, price: Text, picks: List<Text> }

fn Document.names(self) -> Names { Names { given: @option_names else Map() } }

spec fn SavedPage.skus(self) -> [Text] { (@for_sale + @flagged).map(entry => entry.sku) }

spec fn Document.placed_skus(self) -> [Text] { @pages.flat_map(page => copy page.skus()) }

spec fn Document.skus(self) -> [Text] { @placed_skus() + @not_on_a_page }

// The file has every item exactly once and no others, and the catalog's names and pages.
spec fn Document.records(self, stock: Stock, catalog: Catalog) -> Bool {
  stock.items.all(item => @skus().count_of(item.sku) == 1)
    and @skus().all(sku => stock.items.any(item => item.sku == sku))
    and @names() == catalog.names
    and @pages.size == catalog.pages.size
    and every at, page in @pages { page.records(stock, catalog, at) }
}

spec fn SavedPage.records(self, stock: Stock, catalog: Catalog, at: Size) -> Bool {
  page = catalog.pages.get(at) else return false
  @title == page.title
    and @attribute_order == page.order
    and (every attribute: Text {
      @switched_off.has(attribute) == page.switched_off.has(attribute)
    })
    and are_skus_on(@skus(), stock, catalog, at)
    and any report: Report {
      report.is_right_for(stock, catalog, at) and @lists(stock, report)
    }
}

// These are the SKUs of the items whose home this is, each once.
spec fn are_skus_on(skus: [Text], stock: Stock, catalog: Catalog, home: Size?) -> Bool {
  skus.all(sku => stock.items.any(item => item.sku == sku)) and every id, item in stock.items {
    skus.count_of(item.sku) == if catalog.homes.get(id) == some(home) { 1 } else { 0 }
  }
}

// The choices are the report's, and an item is for sale unless the report flags it.
spec fn SavedPage.lists(self, stock: Stock, report: Report) -> Bool {
  @choices == report.survey.choices
    and @for_sale.all_distinct(entry => entry.picks)
    and @for_sale.all(
      entry => report.items.any(
        item => entry.is_for(stock, item, @choices) and not report.flagged.has(item)
      )
    )
    and @flagged.all(entry => report.flagged.any(item => entry.is_for(stock, item, @choices)))
}

// The SKU, name, price and picks are all this item's own.
spec fn SavedItem.is_for(self, stock: Stock, id: ItemId, choices: [Choice]) -> Bool {
  stock.items.get(id) is some(item)
    and (@sku, @name, @price) == (item.sku, item.name, item.price)
    and @picks == description(stock, id, choices)
}

pub fn encode(stock: Stock, catalog: Catalog) -> Text {
  require catalog.homes.size == stock.items.size
  proved require stock.names == catalog.names
  claim json.decode_saved<Document>(result) returns document and document.records(stock, catalog)

  json.pretty(json.encode(document_of(stock, catalog))) + "\n"
}

fn document_of(stock: Stock, catalog: Catalog) -> Document {
  require catalog.homes.size == stock.items.size
  claim result.records(stock, catalog)

  (placed, left) = (catalog.items_by_page(), catalog.items_on(none))
  document = Document {
    pages: List.filled_by(
      catalog.pages.size,
      at => saved_page(stock, catalog, at, Report.with_items(stock, catalog, at, placed[at])),
    ),
    not_on_a_page: left.map(item => stock.items[item].sku),
    option_names: if catalog.names.given.is_empty() { none } else { catalog.names.given },
  }

  // The items that are left are listed just as a page's are.
  proof items_give_skus(document.not_on_a_page, stock, catalog, none, left)
  proof has_each_item_once(document, stock, catalog)
  document
}

fn saved_page(stock: Stock, catalog: Catalog, at: Size, report: Report) -> SavedPage {
  proved require catalog.homes.size == stock.items.size and report.is_right_for(stock, catalog, at)
  claim result.records(stock, catalog, at)

  (page, found) = (catalog.pages[at], report.survey)
  saved = SavedPage {
    title: page.title,
    choices: found.choices,
    for_sale: entries_for_sale(stock, found),
    flagged: flagged_entries(stock, found),
    attribute_order: page.order,
    switched_off: page.switched_off.keys(),
  }

  proof lists_each_item_once(saved, stock, catalog, at, report)
  proof sells_what_is_not_flagged(saved, stock, catalog, at, report)
  saved
}

fn entries_for_sale(stock: Stock, page: Survey) -> List<SavedItem> {
  proved require picks_describe_items(page.cells, stock, page.choices)
  claim are_entries_for(result, stock, items_in(single_cells(page)), page.choices)
  claim result.all_distinct(entry => entry.picks)

  for_sale = shop.items_for_sale(page)
  prove for_sale.map(sale => sale.item) == items_in(single_cells(page))
  for_sale.map(sale => saved_item(stock.items[sale.item], sale.picks))
}

fn flagged_entries(stock: Stock, page: Survey) -> List<SavedItem> {
  proved require picks_describe_items(page.cells, stock, page.choices)
  claim are_entries_for(result, stock, items_in(flagged_cells(page)), page.choices)

  cells = page.cells.filter(cell => cell.is_flagged())
  var entries = List<SavedItem>()
  for at, cell in cells {
    invariant are_entries_for(entries, stock, items_in(cells[..at]), page.choices)

    entries.append(cell.items.map(item => saved_item(stock.items[item], cell.picks)))
  }

  entries
}

fn saved_item(item: Item, picks: [Text]) -> SavedItem {
  SavedItem { sku: item.sku, name: item.name, price: item.price, picks }
}

pub data RepeatedSku { sku: Text }

pub RepeatedSku is Shown {
  fn text(self) -> LogLine { "the SKU {@sku} is in it twice" }
}

// `lost_skus` were on a page, but aren't among the supplier's items any more.
pub data Opened { catalog: Catalog, lost_skus: List<Text> }

// The catalog has the file's names and pages, and each of the supplier's items is on the page that
// lists it.
spec fn Document.opens_as(self, stock: Stock, catalog: Catalog) -> Bool {
  catalog.homes.size == stock.items.size
    and catalog.names == @names()
    and catalog.pages.size == @pages.size
    and (every at, page in @pages { page.opens_as(stock, catalog.pages[at]) })
    and every id, item in stock.items {
      every at, page in @pages { (catalog.homes[id] == some(at)) == page.skus().has(item.sku) }
    }
}

spec fn Document.lost_skus(self, stock: Stock) -> [Text] {
  @placed_skus().filter(sku => not stock.items.any(item => item.sku == sku))
}

spec fn SavedPage.opens_as(self, stock: Stock, page: Page) -> Bool {
  page.is_arranged_as(stock, @title, @attribute_order, @switched_off)
}

// Only the grouping and the names are read. The items may have changed since, so the rest is worked
// out again.
pub fn decode(stock: Stock, bytes: [u8]) -> Opened {
  claim if succeeds { result.catalog.fits(stock) }
  claim if json.decode_saved<Document>(bytes) returns document {
    succeeds == document.skus().all_distinct(sku => sku)
      and if succeeds {
        document.opens_as(stock, result.catalog) and result.lost_skus == document.lost_skus(stock)
      }
  } else {
    fails
  }

  restore(stock, json.decode_saved<Document>(bytes))
}

// The file records a catalog of the supplier's items, whose options were as `shown` has them.
spec fn Document.was_saved_from(self, stock: Stock, shown: Stock, catalog: Catalog) -> Bool {
  shown.has_items_of(stock) and catalog.fits(shown) and @records(shown, catalog)
}

fn restore(stock: Stock, document: Document) -> Opened {
  // A file is refused exactly when it has an item twice.
  claim succeeds == document.skus().all_distinct(sku => sku)
  claim if succeeds { document.opens_as(stock, result.catalog) }
  claim if succeeds { result.lost_skus == document.lost_skus(stock) }

  claim every shown: Stock {
    every original: Catalog {
      if document.was_saved_from(stock, shown, original) {
        succeeds and result.catalog == original and result.lost_skus.is_empty()
      }
    }
  }

  prove every shown: Stock {
    every original: Catalog {
      if document.was_saved_from(stock, shown, original) {
        document.skus().all_distinct(sku => sku) and document.lost_skus(stock).is_empty()
      }
    }
  } by {
    has_no_repeats(document, shown, original)
  }

  placed = document.pages.flat_map(page => skus_on(page))
  refuse_repeats(placed + document.not_on_a_page)

  ids = ids_by_sku(stock)
  var catalog = Catalog.new(stock.items.size)
  proof pages_share_no_sku(document.pages)
  for done, page in document.pages {
    invariant catalog.homes.size == stock.items.size and catalog.pages.size == done
    invariant every at in 0..done { document.pages[at].opens_as(stock, catalog.pages[at]) }
    invariant every id, item in stock.items {
      every at in 0..done {
        (catalog.homes[id] == some(at)) == document.pages[at].skus().has(item.sku)
      }
    }

    home =
      catalog.add_page(Page.arranged(stock, page.title, page.attribute_order, page.switched_off))
    items = skus_on(page).filter_map(sku => ids.get(sku))
    prove every id, item in stock.items { items.has(id) == page.skus().has(item.sku) }
    catalog.move(items, home)
  }

  catalog.names = document.names()
  prove every shown: Stock {
    every original: Catalog {
      if document.was_saved_from(stock, shown, original) { catalog == original }
    }
  } by {
    opens_as_recorded(document, shown, original, catalog)
  }

  prove every sku in placed { ids.has(sku) == stock.items.any(item => item.sku == sku) }
  Opened { catalog, lost_skus: placed.filter(sku => not ids.has(sku)) }
}

fn skus_on(page: SavedPage) -> List<Text> {
  claim result == page.skus()

  page.for_sale.map(entry => entry.sku) + page.flagged.map(entry => entry.sku)
}

fn refuse_repeats(skus: [Text]) {
  claim succeeds == skus.all_distinct(sku => sku)

  var seen = Set<Text>()
  for sku in skus {
    if not seen.add(sku) { fail RepeatedSku { sku } }
  }
}

fn ids_by_sku(stock: Stock) -> Map<Text, ItemId> {
  claim every id, item in stock.items { result.get(item.sku) == some(id) }
  claim every sku, id in result { id < stock.items.size and stock.items[id].sku == sku }

  var ids = Map<Text, ItemId>()
  for id, item in stock.items { ids[item.sku] = id }
  ids
}

// The catalog that's saved is the one that's read back. Only tests call this, and it's here for its
// claim.
pub fn reads_back(stock: Stock, catalog: Catalog) -> Bool {
  claim if catalog.fits(stock) { succeeds and result }

  decode(stock, encode(renaming.with_names(stock, catalog.names), catalog))
    == Opened { catalog, lost_skus: [] }
}
