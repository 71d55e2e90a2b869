// Why counting a survey's cells gives the counts for its items.
part of holes

// Any of a survey's cells have the counts of a page that has just their items.
pub proof fn cells_stand_for_items(
  coverage: Coverage,
  page: Survey,
  stock: Stock,
  items: [ItemId],
  attributes: [Text],
  cells: [Cell],
  own_items: [ItemId],
) {
  require has_exact_choices(page, stock, items, attributes) and has_exact_cells(page, stock, items)
  require cells.all_distinct(cell => cell.picks) and every cell in cells { page.cells.has(cell) }
  require every item in own_items {
    any cell in cells { cell.items.has(item) }
  }

  require every cell in cells {
    every item in cell.items { own_items.has(item) }
  }

  require coverage.counts(cells, page.choices.size)
  claim coverage.is_right_for(stock, own_items, attributes)

  asked = attributes.filter(attribute => differ(stock, items, attribute))
  prove every item in items {
    description(stock, item, page.choices) == row(stock, item, asked)
  }

  prove every cell in cells {
    every item in cell.items { items.has(item) and cell.picks == row(stock, item, asked) }
  }

  prove every cell in cells {
    cell.items.size > 0
      and own_items.has(cell.items[0])
      and cell.picks == row(stock, cell.items[0], asked)
  }

  cells_have_possible_count(cells, stock, own_items, asked, asked.size)
  cells_have_filled_count(cells, stock, own_items, asked)
  constants_add_no_combinations(stock, items, own_items, attributes)
  constants_tell_no_items_apart(stock, items, own_items, attributes)
}

spec fn have_same_picks(cells: [Cell], stock: Stock, items: [ItemId], asked: [Text]) -> Bool {
  cells.all(cell => items.any(item => cell.picks == row(stock, item, asked)))
    and items.all(item => cells.any(cell => cell.picks == row(stock, item, asked)))
}

proof fn cells_have_possible_count(
  cells: [Cell],
  stock: Stock,
  items: [ItemId],
  asked: [Text],
  count: Int,
) {
  require have_same_picks(cells, stock, items, asked) and 0 <= count <= asked.size
  claim combination_count(cells, count) == possible_count(stock, items, asked[..count])
  decreases count

  if count > 0 {
    cells_have_possible_count(cells, stock, items, asked, count - 1)
    same_members(picked(cells, count - 1), column(stock, items, asked[count - 1]))
  }
}

proof fn cells_have_filled_count(cells: [Cell], stock: Stock, items: [ItemId], asked: [Text]) {
  require have_same_picks(cells, stock, items, asked) and cells.all_distinct(cell => cell.picks)
  claim cells.size == filled_count(stock, items, asked)

  picks = cells.map(cell => cell.picks[..])
  no_repeats(picks)
  same_members(picks, items.map(item => row(stock, item, asked)))
}

// An attribute that doesn't vary on a page doesn't vary among some of its items either.
proof fn constants_add_no_combinations(
  stock: Stock,
  items: [ItemId],
  own_items: [ItemId],
  attributes: [Text],
) {
  require every item in own_items { items.has(item) }
  claim possible_count(
    stock,
    own_items,
    attributes.filter(attribute => differ(stock, items, attribute)),
  ) == possible_count(stock, own_items, attributes)

  if attributes.last() is some(last) {
    constants_add_no_combinations(stock, items, own_items, attributes[..attributes.size - 1])
    if not own_items.is_empty() and not differ(stock, items, last) {
      values = column(stock, own_items, last)
      same_members(values, values[..1])
    }
  }
}

proof fn constants_tell_no_items_apart(
  stock: Stock,
  items: [ItemId],
  own_items: [ItemId],
  attributes: [Text],
) {
  require every item in own_items { items.has(item) }
  claim filled_count(
    stock,
    own_items,
    attributes.filter(attribute => differ(stock, items, attribute)),
  ) == filled_count(stock, own_items, attributes)

  asked = attributes.filter(attribute => differ(stock, items, attribute))

  same_repeats(
    own_items.map(item => row(stock, item, asked)),
    own_items.map(item => row(stock, item, attributes)),
  )
}

proof fn no_repeats<T: Exact>(list: [T]) {
  require list.all_distinct(each => each)
  claim distinct(list).size == list.size
}

proof fn same_members<T: Exact>(a: [T], b: [T]) {
  require a.all(each => b.has(each)) and b.all(each => a.has(each))
  claim distinct(a).size == distinct(b).size

  pigeonhole(distinct(a), each => each, distinct(b))
  pigeonhole(distinct(b), each => each, distinct(a))
}

// Lists that repeat themselves in the same places have as many different items.
proof fn same_repeats<T: Exact>(a: [T], b: [T]) {
  require a.size == b.size
  require every i in 0..a.size {
    every j in 0..i { (a[i] == a[j]) == (b[i] == b[j]) }
  }

  claim distinct(a).size == distinct(b).size

  if a.size > 0 { same_repeats(a[..a.size - 1], b[..b.size - 1]) }
}

// The counts don't depend on the order of the items.
pub proof fn same_items_have_same_counts(
  coverage: Coverage,
  stock: Stock,
  a: [ItemId],
  b: [ItemId],
  attributes: [Text],
) {
  require have_same_items(a, b) and coverage.is_right_for(stock, a, attributes)
  claim coverage.is_right_for(stock, b, attributes)

  same_items_have_same_possible_count(stock, a, b, attributes)
  same_members(
    a.map(item => row(stock, item, attributes)),
    b.map(item => row(stock, item, attributes)),
  )
}

proof fn same_items_have_same_possible_count(
  stock: Stock,
  a: [ItemId],
  b: [ItemId],
  attributes: [Text],
) {
  require have_same_items(a, b)
  claim possible_count(stock, a, attributes) == possible_count(stock, b, attributes)

  if attributes.last() is some(last) {
    same_items_have_same_possible_count(stock, a, b, attributes[..attributes.size - 1])
    same_members(column(stock, a, last), column(stock, b, last))
  }
}
