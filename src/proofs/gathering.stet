// Why the reports on an accepted gathering's pages say what its proposal did.
part of gathering

// A flag, in terms of the supplier's values and not of the page's choices.
proof fn flagged_means_matched(
  report: Report,
  stock: Stock,
  catalog: Catalog,
  page: Size,
  item: ItemId,
) {
  require report.is_right_for(stock, catalog, page)
  claim report.flagged.has(item)
    == (report.items.has(item) and any other in report.items {
      other != item and agree(stock, other, item, catalog.pages[page].asked())
    })

  if report.items.has(item) {
    survey.twins_agree(report.survey, stock, report.items, catalog.pages[page].asked(), item)
  }
}

pub proof fn adding_keeps_items_on_sale(
  stock: Stock,
  before: Catalog,
  old_reports: [Frozen<Report>],
  catalog: Catalog,
  reports: [Frozen<Report>],
) {
  require only_adds_to(catalog, stock, before)
  require old_reports.size == before.pages.size and reports.size == catalog.pages.size
  require every page, report in old_reports { report.is_right_for(stock, before, page) }
  require every page, report in reports { report.is_right_for(stock, catalog, page) }
  claim all_stay_on_sale(old_reports, reports)

  prove every page, report in old_reports {
    every item in report.items {
      if not report.flagged.has(item) {
        reports[page].items.has(item) and not reports[page].flagged.has(item)
      }
    }
  } by {
    item_stays_on_sale(stock, before, report, catalog, reports[page], page, item)
  }
}

proof fn item_stays_on_sale(
  stock: Stock,
  before: Catalog,
  was: Report,
  catalog: Catalog,
  now: Report,
  page: Size,
  item: ItemId,
) {
  require only_adds_to(catalog, stock, before)
  require was.is_right_for(stock, before, page) and now.is_right_for(stock, catalog, page)
  require was.items.has(item)
  claim now.items.has(item) and if now.flagged.has(item) { was.flagged.has(item) }

  flagged_means_matched(was, stock, before, page, item)
  flagged_means_matched(now, stock, catalog, page, item)
}

pub proof fn gathering_comes_true(
  proposal: Gathering,
  stock: Stock,
  before: Catalog,
  skipped: Set<Size>,
  catalog: Catalog,
  reports: [Frozen<Report>],
) {
  require proposal.is_right_for(stock, before)
    and proposal.is_carried_out(skipped, proposal.lines.size, catalog)
  require reports.size == catalog.pages.size
  require every page, report in reports { report.is_right_for(stock, catalog, page) }
  claim proposal.came_true(skipped, catalog, reports)

  prove every at, line in proposal.lines {
    if not skipped.has(at) and catalog.homes[line.gained[0]] is some(page) {
      say_the_same(reports[page], line.report)
    }
  } by {
    if not skipped.has(at) and catalog.homes[line.gained[0]] is some(page) {
      like_pages_have_like_reports(
        stock,
        catalog,
        page,
        reports[page],
        proposal.after,
        line.page,
        line.report,
      )
    }
  }
}

proof fn like_pages_have_like_reports(
  stock: Stock,
  ours: Catalog,
  our_page: Size,
  a: Report,
  theirs: Catalog,
  their_page: Size,
  b: Report,
) {
  require a.is_right_for(stock, ours, our_page) and b.is_right_for(stock, theirs, their_page)
  require identical(ours.pages[our_page], theirs.pages[their_page])
    and ours.homes.size == theirs.homes.size
  require every item in 0..ours.homes.size {
    (ours.homes[item] == some(our_page)) == (theirs.homes[item] == some(their_page))
  }

  claim say_the_same(a, b)

  holes.same_items_have_same_counts(
    a.coverage,
    stock,
    a.items,
    b.items,
    ours.pages[our_page].asked(),
  )
  prove every item: ItemId { a.flagged.has(item) == b.flagged.has(item) } by {
    flagged_means_matched(a, stock, ours, our_page, item)
    flagged_means_matched(b, stock, theirs, their_page, item)
  }
}
