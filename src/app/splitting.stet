// Offering to split a page, and accepting the offer.
part of app

// The offer keeps every item of this page, and truly has fewer missing combinations.
spec fn App.can_trust(self, page: Size, offer: SplitOffer) -> Bool {
  report = @reports.get(page) else return false
  own_page = @catalog.pages.get(page) else return false
  offer.divides(@stock, report.items, own_page.asked())
    and offer.missing.value() < report.coverage.missing.value()
}

pub fn App.offer_split(edit self, page: Size) {
  claim if (old @reports)[page].coverage.is_mostly_holes {
    @dialog is some(:split(offered, offer)) and offered == page and @can_trust(page, offer)
  } else {
    identical(@dialog, old @dialog)
  }

  if split_offer.for_page(@stock, @catalog, page, @reports[page]) is some(offer) {
    @dialog = :split(page, Frozen.of(offer))
  } else {
    @notice = "Only a page that's mostly holes is worth splitting."
  }
}

pub fn App.accept_split(edit self, page: Size, offer: SplitOffer) {
  // Each new page has the items and the holes that were promised, so there are fewer in all.
  claim if (old self).can_trust(page, offer) {
    offer.came_true(@reports[page..page + offer.parts.size])
      and missing_on(@reports[page..page + offer.parts.size])
        < (old @reports)[page].coverage.missing.value()
  }

  spec before = self
  @notice = "Split {@title_of(page)} into {offer.parts.size} pages."
  var catalog = @catalog.value
  catalog.split_page(page, offer.parts)
  @change_to(catalog)
  @screen = :sorting
  prove if before.can_trust(page, offer) {
    offer.came_true(@reports[page..page + offer.parts.size])
      and missing_on(@reports[page..page + offer.parts.size]) == offer.missing.value()
  } by {
    split_offer.split_comes_true(
      offer,
      @stock,
      before.catalog,
      page,
      before.reports[page].items,
      @catalog,
      @reports[page..page + offer.parts.size],
    )
  }
}
