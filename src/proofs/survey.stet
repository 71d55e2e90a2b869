// What follows from a survey's cells being exact.
part of survey

// An item is flagged exactly when it isn't the only one on its page with its picks.
pub proof fn flags_are_exact(page: Survey, stock: Stock, items: [ItemId], item: ItemId) {
  require has_exact_cells(page, stock, items)
  claim page.cells.any(cell => cell.items.size > 1 and cell.items.has(item))
    == (items.has(item) and has_twin(stock, items, page.choices, item))

  prove every cell in page.cells {
    if cell.items.has(item) {
      (cell.items.size > 1) == has_twin(stock, items, page.choices, item)
    }
  } by {
    twins_share_a_cell(page, stock, items, cell, item)
  }
}

pub proof fn twins_share_a_cell(
  page: Survey,
  stock: Stock,
  items: [ItemId],
  cell: Cell,
  item: ItemId,
) {
  require cell.items == items.filter(each => description(stock, each, page.choices) == cell.picks)
  require cell.items.has(item)
  claim items.has(item) and has_twin(stock, items, page.choices, item) == (cell.items.size > 1)

  prove cell.picks == description(stock, item, page.choices)

  count_same(
    items,
    each => description(stock, each, page.choices) == cell.picks,
    each => description(stock, each, page.choices) == description(stock, item, page.choices),
  )
}

// Two of a page's items have the same picks exactly when they agree on all that it may ask about.
pub proof fn twins_agree(
  page: Survey,
  stock: Stock,
  items: [ItemId],
  attributes: [Text],
  item: ItemId,
) {
  require has_exact_choices(page, stock, items, attributes)
  require items.has(item) and items.all_distinct(each => each)
  claim has_twin(stock, items, page.choices, item)
    == any other in items { other != item and agree(stock, other, item, attributes) }

  prove every other in items {
    (description(stock, other, page.choices) == description(stock, item, page.choices))
      == agree(stock, other, item, attributes)
  }
}

// No item is lost or repeated.
pub proof fn cells_share_out_items(page: Survey, stock: Stock, items: [ItemId]) {
  require has_exact_cells(page, stock, items)
  claim is_permutation(items_in(page.cells), items)

  prove every item: ItemId { items_in(page.cells).count_of(item) == items.count_of(item) } by {
    count_in_cells(page.cells, stock, items, page.choices, item)
  }
}

proof fn count_in_cells(
  cells: [Cell],
  stock: Stock,
  items: [ItemId],
  choices: [Choice],
  item: ItemId,
) {
  require cells.all_distinct(cell => cell.picks)
  require every cell in cells {
    cell.items == items.filter(each => description(stock, each, choices) == cell.picks)
  }

  claim items_in(cells).count_of(item)
    == if cells.any(cell => description(stock, item, choices) == cell.picks) {
      items.count_of(item)
    } else {
      0
    }

  if cells.size > 0 {
    count_in_cells(cells[..cells.size - 1], stock, items, choices, item)
  }
}

pub proof fn same_cells_have_same_items(a: [Cell], b: [Cell]) {
  require is_permutation(a, b)
  claim is_permutation(items_in(a), items_in(b))

  prove every item: ItemId { items_in(a).count_of(item) == items_in(b).count_of(item) } by {
    // An item's count is a sum over the first list's cells,
    count_by_cell(a, item)

    // and so it is over the second's.
    count_by_cell(b, item)

    // Reordering the cells doesn't change a sum.
    permutation_sum(a, b, cell => cell.items.count_of(item))
  }
}

proof fn count_by_cell(cells: [Cell], item: ItemId) {
  claim items_in(cells).count_of(item) == cells.sum(cell => cell.items.count_of(item))
}
