// Why the groups that a page's cells are divided into make a true offer.
part of split_offer

// The offer has a part for each group of cells, with that group's items and counts.
spec fn SplitOffer.lists(self, groups: [List<Cell>], choice_count: Int) -> Bool {
  @parts.size == groups.size
    and @coverages.size == groups.size
    and @missing.value() == groups.sum(group => hole_count(group, choice_count))
    and every at, group in groups {
      @parts[at].items == items_in(group) and @coverages[at].counts(group, choice_count)
    }
}

proof fn groups_divide_the_page(
  offer: SplitOffer,
  groups: [List<Cell>],
  page: Survey,
  stock: Stock,
  items: [ItemId],
  attributes: [Text],
) {
  require survey.has_exact_choices(page, stock, items, attributes)
    and has_exact_cells(page, stock, items)
  require is_permutation(groups.flat_map(group => group), page.cells)
  require every group in groups { hole_count(group, page.choices.size) <= group.size }
  require offer.lists(groups, page.choices.size)
  claim offer.divides(stock, items, attributes)

  all_cells = groups.flat_map(group => group)
  flat_map_same(offer.parts, part => part.items, groups, group => copy items_in(group))
  items_by_group(groups)
  survey.same_cells_have_same_items(all_cells, page.cells)
  survey.cells_share_out_items(page, stock, items)
  permutation_transitive(items_in(all_cells), items_in(page.cells), items)
  prove is_permutation(offer.parts.flat_map(part => part.items), items)
  prove offer.missing.value() == offer.coverages.sum(coverage => coverage.missing.value())
  permutation_distinct(all_cells, page.cells, cell => cell.picks)
  permutation_has_same_items(all_cells, page.cells)
  prove every at, group in groups {
    offer.coverages[at].is_right_for(stock, offer.parts[at].items, attributes)
  } by {
    group_has_no_repeats(groups, at)
    prove every cell in group { all_cells.has(cell) }
    holes.cells_stand_for_items(
      offer.coverages[at],
      page,
      stock,
      items,
      attributes,
      group,
      items_in(group),
    )
  }
}

proof fn group_has_no_repeats(groups: [List<Cell>], at: Int) {
  require 0 <= at < groups.size and groups.flat_map(group => group).all_distinct(cell => cell.picks)
  claim groups[at].all_distinct(cell => cell.picks)

  if at < groups.size - 1 { group_has_no_repeats(groups[..groups.size - 1], at) }
}

proof fn items_by_group(groups: [List<Cell>]) {
  claim groups.flat_map(group => copy items_in(group)) == items_in(groups.flat_map(group => group))
}

// Once a page has been split as offered, the reports on the new pages say what the offer did.
pub proof fn split_comes_true(
  offer: SplitOffer,
  stock: Stock,
  before: Catalog,
  page: Size,
  items: [ItemId],
  after: Catalog,
  reports: [Frozen<Report>],
) {
  require after.is_split_of(before, page, offer.parts) and before.has_exactly(page, items)
  require offer.divides(stock, items, before.pages[page].asked())
  require reports.size == offer.parts.size
  require every at, report in reports { report.is_right_for(stock, after, page + at) }
  claim offer.came_true(reports) and missing_on(reports) == offer.missing.value()

  asked = before.pages[page].asked()
  prove every at, report in reports { have_same_items(report.items, offer.parts[at].items) } by {
    part_becomes_page(offer.parts, before, page, items, after, at, report.items)
  }

  prove every at, report in reports {
    report.coverage.is_right_for(stock, offer.parts[at].items, asked)
  } by {
    holes.same_items_have_same_counts(
      report.coverage,
      stock,
      report.items,
      offer.parts[at].items,
      asked,
    )
  }

  prove every at, report in reports {
    report.coverage.missing.value() == offer.coverages[at].missing.value()
  }
}

proof fn part_becomes_page(
  parts: [Part],
  before: Catalog,
  page: Size,
  items: [ItemId],
  after: Catalog,
  at: Size,
  own_items: [ItemId],
) {
  require after.is_split_of(before, page, parts) and before.has_exactly(page, items)
  require is_permutation(parts.flat_map(part => part.items), items)
  require at < parts.size and after.has_exactly(page + at, own_items)
  claim have_same_items(own_items, parts[at].items)

  parts_share_no_item(parts)
}

proof fn parts_share_no_item(parts: [Part]) {
  require parts.flat_map(part => part.items).all_distinct(item => item)
  claim every i in 0..parts.size {
    every j in 0..i {
      every item in parts[i].items { not parts[j].items.has(item) }
    }
  }

  if parts.size > 0 { parts_share_no_item(parts[..parts.size - 1]) }
}
