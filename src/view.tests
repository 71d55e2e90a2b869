// What holds on every screen. Each screen has its own tests in view/.
import ./report { Report }
import ./split_offer
import ./view/worker { Worker, down, group_pans, group_tees, left, tees_and_pans }

test "undo goes back a change at a time, and shows the page that was changed" {
  var worker = Worker(tees_and_pans).after("{group_tees}{group_pans}{left}{down}r\rdu")
  expect worker.pages() == ["Tee: T-1 T-2 T-3", "Pan: P-1 P-2 P-3"] and worker.app.page == 0

  // A rename that changed nothing isn't a step.
  _ = worker.press("u")
  expect worker.pages() == ["Tee: T-1 T-2 T-3"]
  expect worker.press("uu").contains("There's nothing to undo.") and worker.pages() == []
}

test "whatever is pressed, undo can bring back the start" (choices: List<u8>) {
  var worker = Worker(tees_and_pans).after("{group_tees}{group_pans}")
  for choice in choices { worker.do_any(choice) }

  while not worker.app.history.is_empty() { worker.app.undo() }
  expect worker.pages() == [] and worker.app.catalog.items_on(none).size == 6
}

test "no keys on any screen, at any size, leave a report out of date" (
  choices: List<u8>,
  screen: (Bool, Bool),
  size: (u8, u8),
) {
  keys = if screen.0 { "anAll\r" } else { group_tees + group_pans }
  var worker = Worker(tees_and_pans)
    .after("{keys}{left}{down}{if screen.1 { "\r" } else { "p" }}")
    .resized(size.0 % 100, size.1 % 30)
  for choice in choices {
    worker.do_any(choice)

    app = worker.app
    fresh = List.filled_by(app.catalog.pages.size, page => Report(app.stock, app.catalog, page))
    expect app.reports.map(report => report.value) == fresh
    expect app.marked.all(item => app.catalog.homes[item] == app.page)

    // An offer is only on the screen while it's the one for the page as it stands.
    if app.dialog is some(:split(page, offer)) {
      expect split_offer.for_page(app.stock, app.catalog, page, fresh[page]) == offer.value
    }
  }
}
