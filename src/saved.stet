// The grouped catalog as JSON, for a store to sell from and for the worker to open again.
part proofs/saved

import json { Json }
import ./catalog { Catalog, Page }
import ./report { Report }
import ./shop
import ./stock { Item, ItemId, Stock }
import ./survey { Cell, Choice, Survey, description, items_in }

data Document { pages: List<SavedPage>, not_on_a_page: List<Text> }

Document is Json { is_saved = true }

data SavedPage {
  title: Text,
  choices: List<Choice>,
  for_sale: List<SavedItem>,
  flagged: List<SavedItem>,
  attribute_order: List<Text>,
  switched_off: List<Text>,
}

data SavedItem { sku: Text, name: Text, price: Text, picks: List<Text> }

spec fn SavedPage.skus(self) -> [Text] { (@for_sale + @flagged).map(entry => entry.sku) }

spec fn Document.skus(self) -> [Text] { @pages.flat_map(page => copy page.skus()) + @not_on_a_page }

// The file has every item exactly once and no others, and each page as the catalog has it.
spec fn Document.records(self, stock: Stock, catalog: Catalog) -> Bool {
  stock.items.all(item => @skus().count_of(item.sku) == 1)
    and @skus().all(sku => stock.items.any(item => item.sku == sku))
    and @pages.size == catalog.pages.size
    and every at, page in @pages { page.records(stock, catalog, at) }
}

spec fn SavedPage.records(self, stock: Stock, catalog: Catalog, at: Size) -> Bool {
  page = catalog.pages.get(at) else return false
  @title == page.title
    and @attribute_order == page.order
    and (every attribute: Text {
      @switched_off.has(attribute) == page.switched_off.has(attribute)
    })
    and are_skus_on(@skus(), stock, catalog, at)
    and any report: Report {
      report.is_right_for(stock, catalog, at) and @lists(stock, report)
    }
}

// These are the SKUs of the items whose home this is, each once.
spec fn are_skus_on(skus: [Text], stock: Stock, catalog: Catalog, home: Size?) -> Bool {
  skus.all(sku => stock.items.any(item => item.sku == sku)) and every id, item in stock.items {
    skus.count_of(item.sku) == if catalog.homes.get(id) == some(home) { 1 } else { 0 }
  }
}

// The choices are the report's, and an item is for sale unless the report flags it.
spec fn SavedPage.lists(self, stock: Stock, report: Report) -> Bool {
  @choices == report.survey.choices
    and @for_sale.all_distinct(entry => entry.picks)
    and @for_sale.all(
      entry => report.items.any(
        item => entry.is_for(stock, item, @choices) and not report.flagged.has(item)
      )
    )
    and @flagged.all(entry => report.flagged.any(item => entry.is_for(stock, item, @choices)))
}

// The SKU, name, price and picks are all this item's own.
spec fn SavedItem.is_for(self, stock: Stock, id: ItemId, choices: [Choice]) -> Bool {
  stock.items.get(id) is some(item)
    and (@sku, @name, @price) == (item.sku, item.name, item.price)
    and @picks == description(stock, id, choices)
}

pub fn encode(stock: Stock, catalog: Catalog) -> Text {
  require catalog.homes.size == stock.items.size
  claim any document: Document {
    json.means_as_saved(result, document) and document.records(stock, catalog)
  }

  document = document_of(stock, catalog)
  json.pretty(json.encode(document)) + "\n"
}

fn document_of(stock: Stock, catalog: Catalog) -> Document {
  require catalog.homes.size == stock.items.size
  claim result.records(stock, catalog)

  left = catalog.items_on(none)
  document = Document {
    pages: List.filled_by(
      catalog.pages.size,
      at => saved_page(stock, catalog, at, Report(stock, catalog, at)),
    ),
    not_on_a_page: left.map(item => stock.items[item].sku),
  }

  proof items_give_skus(document.not_on_a_page, stock, catalog, none, left)
  proof has_each_item_once(document, stock, catalog)
  document
}

fn saved_page(stock: Stock, catalog: Catalog, at: Size, report: Report) -> SavedPage {
  proved require catalog.homes.size == stock.items.size and report.is_right_for(stock, catalog, at)
  claim result.records(stock, catalog, at)

  (page, found) = (catalog.pages[at], report.survey)
  saved = SavedPage {
    title: page.title,
    choices: found.choices,
    for_sale: entries_for_sale(stock, found),
    flagged: flagged_entries(stock, found),
    attribute_order: page.order,
    switched_off: page.switched_off.keys(),
  }

  proof lists_each_item_once(saved, stock, catalog, at, report)
  proof sells_what_is_not_flagged(saved, stock, catalog, at, report)
  saved
}

fn entries_for_sale(stock: Stock, page: Survey) -> List<SavedItem> {
  proved require picks_describe_items(page.cells, stock, page.choices)
  claim are_entries_for(result, stock, items_in(single_cells(page)), page.choices)
  claim result.all_distinct(entry => entry.picks)

  offers = shop.offers(page)
  prove offers.map(offer => offer.item) == items_in(single_cells(page))
  offers.map(offer => saved_item(stock.items[offer.item], offer.picks))
}

fn flagged_entries(stock: Stock, page: Survey) -> List<SavedItem> {
  proved require picks_describe_items(page.cells, stock, page.choices)
  claim are_entries_for(result, stock, items_in(flagged_cells(page)), page.choices)

  cells = page.cells.filter(cell => cell.is_flagged())
  var entries = List<SavedItem>()
  for at, cell in cells {
    invariant are_entries_for(entries, stock, items_in(cells[..at]), page.choices)

    entries.append(cell.items.map(item => saved_item(stock.items[item], cell.picks)))
  }

  entries
}

fn saved_item(item: Item, picks: [Text]) -> SavedItem {
  SavedItem { sku: item.sku, name: item.name, price: item.price, picks }
}

pub data RepeatedSku { sku: Text }

pub RepeatedSku is Shown {
  fn text(self) -> LogLine { "the SKU {@sku} is in it twice" }
}

// `lost_skus` were on a page, but aren't among the supplier's items any more.
pub data Opened { catalog: Catalog, lost_skus: List<Text> }

// Only the grouping is read. The items may have changed since, so the rest is worked out again.
pub fn decode(stock: Stock, bytes: [u8]) -> Opened {
  document = json.decode_saved<Document>(bytes)
  var ids = Map<Text, Size>()
  for id, item in stock.items { ids[item.sku] = id }

  var catalog = Catalog.new(stock.items.size), seen = Set<Text>(), lost_skus = List<Text>()
  for page in document.pages {
    home =
      catalog.add_page(Page.restored(stock, page.title, page.attribute_order, page.switched_off))
    for item in page.for_sale + page.flagged {
      if not seen.add(item.sku) { fail RepeatedSku { sku: item.sku } }
      if ids.get(item.sku) is some(id) {
        catalog.move([id], home)
      } else {
        lost_skus.push(item.sku)
      }
    }
  }

  for sku in document.not_on_a_page {
    if not seen.add(sku) { fail RepeatedSku { sku } }
  }

  Opened { catalog, lost_skus }
}
