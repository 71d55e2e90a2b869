// The grouped catalog as JSON, for a store to sell from and for the worker to open again.
import json { Json }
import ./catalog { Catalog, Page }
import ./report { Report }
import ./shop
import ./stock { Item, Stock }
import ./survey { Choice }

data Document { pages: List<SavedPage>, not_on_a_page: List<Text> }

Document is Json { is_saved = true }

data SavedPage {
  title: Text,
  choices: List<Choice>,
  for_sale: List<SavedItem>,
  flagged: List<SavedItem>,
  attribute_order: List<Text>,
  switched_off: List<Text>,
}

data SavedItem { sku: Text, name: Text, price: Text, picks: List<Text> }

pub fn encode(stock: Stock, catalog: Catalog) -> Text {
  document = Document {
    pages: List.filled_by(
      catalog.pages.size,
      at => saved_page(stock, catalog.pages[at], Report(stock, catalog, at)),
    ),
    not_on_a_page: catalog.items_on(none).map(item => stock.items[item].sku),
  }

  json.pretty(json.encode(document)) + "\n"
}

fn saved_page(stock: Stock, page: Page, report: Report) -> SavedPage {
  // In the file, no two items for sale on a page have the same picks.
  claim every i in 0..result.for_sale.size {
    every j in 0..i { result.for_sale[i].picks != result.for_sale[j].picks }
  }

  flagged_cells = report.survey.cells.filter(cell => cell.is_flagged())
  SavedPage {
    title: page.title,
    choices: report.survey.choices,
    for_sale: shop.offers(report.survey)
      .map(offer => saved_item(stock.items[offer.item], offer.picks)),
    flagged: flagged_cells.flat_map(
      cell => cell.items.map(item => saved_item(stock.items[item], cell.picks))
    ),
    attribute_order: page.order,
    switched_off: page.switched_off.keys(),
  }
}

fn saved_item(item: Item, picks: [Text]) -> SavedItem {
  SavedItem { sku: item.sku, name: item.name, price: item.price, picks }
}

pub data RepeatedSku { sku: Text }

pub RepeatedSku is Shown {
  fn text(self) -> LogLine { "the SKU {@sku} is in it twice" }
}

// `lost_skus` were on a page, but aren't among the supplier's items any more.
pub data Opened { catalog: Catalog, lost_skus: List<Text> }

// Only the grouping is read. The items may have changed since, so the rest is worked out again.
pub fn decode(stock: Stock, bytes: [u8]) -> Opened {
  document = json.decode_saved<Document>(bytes)
  var ids = Map<Text, Size>()
  for id, item in stock.items { ids[item.sku] = id }

  var catalog = Catalog.new(stock.items.size), seen = Set<Text>(), lost_skus = List<Text>()
  for page in document.pages {
    home =
      catalog.add_page(Page.restored(stock, page.title, page.attribute_order, page.switched_off))
    for item in page.for_sale + page.flagged {
      if not seen.add(item.sku) { fail RepeatedSku { sku: item.sku } }
      if ids.get(item.sku) is some(id) {
        catalog.move([id], home)
      } else {
        lost_skus.push(item.sku)
      }
    }
  }

  for sku in document.not_on_a_page {
    if not seen.add(sku) { fail RepeatedSku { sku } }
  }

  Opened { catalog, lost_skus }
}
