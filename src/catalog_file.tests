import sim
import system { FakeDisk }
import ./samples { one_page, stock_from_table }

with Fs, Disk, FileInfo, FileControl = FakeDisk.new()

const path: Path = "catalog.json"

fn tees() -> Stock { stock_from_table("color,size Red,S Red,M Blue,S") }

fn save_page(edit file: CatalogFile, title: Str, overwrites_others: Bool = false) {
  file.save(tees(), one_page(tees(), title), overwrites_others)
}

fn title_on_disk() -> Text {
  catalog = CatalogFile.open(path).decode(tees()).catalog
  expect catalog.pages.size == 1 and catalog == one_page(tees(), catalog.pages[0].title)
  catalog.pages[0].title
}

test "a save is refused only while the file has changes that this copy hasn't seen" {
  var mine = CatalogFile.open(path), theirs = CatalogFile.open(path)
  save_page(edit theirs, "Theirs")

  // A refusal isn't forgotten by the next try.
  for _ in 0..2 {
    expect save_page(edit mine, "Mine") fails ChangedElsewhere {}
    expect title_on_disk() == "Theirs"
  }

  save_page(edit mine, "Mine", overwrites_others: true)
  save_page(edit mine, "Mine again")
  expect save_page(edit theirs, "Theirs") fails ChangedElsewhere {}
  expect title_on_disk() == "Mine again"

  // Nothing is lost by saving what's there already.
  save_page(edit theirs, "Mine again")
}
