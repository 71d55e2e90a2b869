import ./worker { Worker, down, escape, group_tees, left, tees_and_pans }

test "choices can be reordered, past an attribute that doesn't vary" {
  var worker = Worker(tees_and_pans).after("{group_tees}/24\rm\r{escape}{left}{down}\r")
  expect worker.press("").contains("3. material")
  expect worker.press("]]]{escape}").contains("size (3) › material (2) › color (3)")

  worker = Worker(tees_and_pans).after("{group_tees}{left}{down}\r")
  expect worker.press("[]]{escape}").contains("size (2) › color (2)")
  expect worker.press("u").contains("color (2) › size (2)")
}

test "switching a choice off flags the items that it told apart" {
  var worker = Worker(tees_and_pans).after("{group_tees}{left}{down}\r")
  screen = worker.press(" ")
  expect screen.contains("color (off)") and screen.contains("can't tell 2 items apart")
  expect not worker.press(" ").contains("can't tell")
}

test "the choice under the cursor is the one that's switched off, and a spare one is named" {
  var worker = Worker(tees_and_pans).resized(100, 30).after("anAll\r{left}{down}\r")
  screen = worker.press("")
  expect screen.contains("material (not needed)") and screen.contains("Red, Blue, (none)")
  expect not screen.contains("color (not needed)") and not screen.contains("size (not needed)")

  _ = worker.press("{down}{down} ")
  expect worker.app.catalog.pages[0].switched_on() == ["color", "size"]
}

test "undoing a page's creation leaves its screen" {
  expect Worker(tees_and_pans).after("{group_tees}{left}{down}\ru").app.screen is :sorting
}
