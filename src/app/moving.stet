// Finding and marking items, and moving them onto pages.
part of app

// Returns the selected page's items that have every word of the search. A word only matches the
// start of another, so that "tee" doesn't find steel.
pub fn App.listed_items(self) -> List<ItemId> {
  words = search.words(@query)
  @catalog.items_on(@page).filter(item => words.all(word => @search_texts[item].contains(word)))
}

pub fn App.toggle_mark(edit self) {
  item = @listed_items().get(@item_row) else return
  if not @marked.swap_remove(item) { @marked.add(item) }
  @item_row += 1
}

pub fn App.toggle_all_marks(edit self) {
  listed = Set.of(@listed_items())
  if @marked.has_all(listed) { @marked.remove_all(listed) } else { @marked.add_all(listed) }
}

// Returns the marked items, or if none is marked, the one under the cursor.
pub fn App.items_to_move(self) -> List<ItemId> {
  if not @marked.is_empty() { return @marked.keys().sorted() }
  if @listed_items().get(@item_row) is some(item) { [item] } else { [] }
}

pub fn App.ask_for_new_page(edit self) {
  items = @items_to_move()
  if items.is_empty() {
    @notice = "There's no item to move."
  } else {
    @dialog = :page_title(none, shared_name(@stock, items))
  }
}

pub fn App.ask_where_to_move(edit self) {
  if @items_to_move().is_empty() {
    @notice = "There's no item to move."
  } else {
    @dialog = :move(0)
  }
}

pub fn App.move_to_new_page(edit self, title: Str) {
  var catalog = @catalog.value
  home = catalog.add_page(Page(@stock, title))
  @move_within(catalog, home)
}

pub fn App.move_to(edit self, home: Size?) { @move_within(@catalog.value, home) }

fn App.move_within(edit self, take catalog: Catalog, home: Size?) {
  proved require catalog.fits(@stock)

  items = @items_to_move()
  catalog.move(items, home)
  @change_to(catalog)

  count = items.size.with_noun("item", "items")
  @notice = if home is none {
    "Took {count} off the page."
  } else {
    "Moved {count} to {@title_of(home)}."
  }

  if @listed_items().is_empty() { @query.clear() }
}
