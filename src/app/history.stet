// Putting a changed catalog on the screen, and undoing the change.
part of app

// Every change to the catalog comes through here, so that it can be undone.
fn App.change_to(edit self, take catalog: Catalog) {
  proved require catalog.fits(@stock)
  claim identical(@catalog.value, old catalog)
  claim @stock.has_items_of(old @stock)
  claim if (old catalog).names == (old @stock).names { identical(@stock, old @stock) }
  claim if old catalog == old @catalog.value {
    identical(@history, old @history)
  } else {
    identical(@history, old @history + [Version { catalog: old @catalog, page: old @page }])
  }

  if catalog != @catalog.value { @history.push(Version { catalog: @catalog, page: @page }) }
  @show_catalog(Frozen.of(catalog))
}

fn App.show_catalog(edit self, take catalog: Frozen<Catalog>) {
  proved require catalog.fits(@stock)

  // A proposal is for the catalog that it was made from.
  if @screen is :proposal(_, _, _) { @screen = :sorting }
  if @stock.names != catalog.names {
    @stock = Frozen.of(renaming.with_names(@stock, catalog.names))
    @search_texts = Frozen.of(search.item_texts(@stock))
  }

  before = replace(edit @reports, reports_on(@stock, catalog))
  @catalog = catalog
  @marked.clear()
  @dialog = none
  @drop_closed_picks(before)
}

pub fn App.undo(edit self) {
  claim if (old @history).last() is some(version) {
    identical(@catalog, version.catalog)
      and identical(@history, (old @history)[..@history.size])
      and @history.size == old @history.size - 1
  } else {
    identical(@catalog, old @catalog)
  }

  version = @history.pop() else {
    @notice = "There's nothing to undo."
    return
  }

  if version.page != @page { @screen = :sorting }
  @show_catalog(version.catalog)
  @select_page(version.page)
  @notice = "Undid the last change."
}
