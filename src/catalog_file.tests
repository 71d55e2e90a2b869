import sim
import system { FakeDisk }
import ./samples { one_page, stock_from_table }

with Fs, Disk, FileInfo, FileControl = FakeDisk.new()

const path: Path = "catalog.json"

fn tees() -> Stock { stock_from_table("color,size Red,S Red,M Blue,S") }

fn save_page(edit file: CatalogFile, title: Str, overwrites_others: Bool = false) {
  file.save(tees(), one_page(tees(), title), overwrites_others)
}

fn title_on_disk() -> Text {
  catalog = CatalogFile.open(path).decode(tees()).catalog
  expect catalog.pages.size == 1 and catalog == one_page(tees(), catalog.pages[0].title)
  catalog.pages[0].title
}

test "a save is refused only while the file has changes that this copy hasn't seen" {
  var mine = CatalogFile.open(path), theirs = CatalogFile.open(path)
  save_page(edit theirs, "Theirs")

  // A refusal isn't forgotten by the next try.
  for _ in 0..2 {
    expect save_page(edit mine, "Mine") fails ChangedElsewhere {}
    expect title_on_disk() == "Theirs"
  }

  save_page(edit mine, "Mine", overwrites_others: true)
  save_page(edit mine, "Mine again")
  expect save_page(edit theirs, "Theirs") fails ChangedElsewhere {}
  expect title_on_disk() == "Mine again"

  // Nothing is lost by saving what's there already.
  save_page(edit theirs, "Mine again")
}

// A save makes fewer calls to the disk than this.
const max_calls = 60

type Calls = Int where 0 <= it <= max_calls

// An outage fails every later call, so the program can't look at what its save has left.
type Trouble = no_trouble | failed_sync(good_syncs: Bool) | glitch(Calls) | outage(Calls)

// `put_back` is someone else restoring what the file held before it last changed.
type Step = save(Trouble) | save_over_others(Trouble) | change_elsewhere | put_back

fn on_disk() -> List<u8> {
  Fs.files.get("catalog.json") else panic("it's never removed")
}

// Returns true if the worker would be asked first.
fn save_with(
  edit file: CatalogFile,
  title: Str,
  overwrites_others: Bool,
  trouble: Trouble,
) -> Bool {
  match trouble {
    :no_trouble => {}
    :failed_sync(good_syncs) => Disk.syncs_before_failure = if good_syncs { 1 } else { 0 }
    :glitch(calls) => Disk.failing_calls = [calls]
    :outage(calls) => Disk.failing_calls = [Int(calls)] + List.filled(max_calls, 0)
  }

  var asks = false
  save_page(edit file, title, overwrites_others) catch e { asks = e is ChangedElsewhere(_) }
  Disk.syncs_before_failure = none
  Disk.failing_calls = []
  asks
}

fn check_saves(steps: [Step]) {
  Fs.write_file("catalog.json", "as opened")
  var file = CatalogFile.open(path), mine = on_disk(), earlier = on_disk(), could_look = true
  for at, step in steps {
    before = on_disk()
    match step {
      :change_elsewhere => Fs.write_file("catalog.json", "theirs {at}")

      // After an outage, no program could tell this from a save that had written nothing.
      :put_back => if could_look { Fs.write_file("catalog.json", earlier) }
      :save(trouble) | :save_over_others(trouble) => {
        must_ask = before != mine and step is :save(_)
        asks = save_with(edit file, "Mine {at}", step is :save_over_others(_), trouble)
        if must_ask { expect on_disk() == before } else { expect not asks }
        if trouble is :no_trouble {
          expect asks == must_ask and (asks or title_on_disk() == "Mine {at}")
        }

        if on_disk() != before { (mine, could_look) = (on_disk(), trouble is not :outage(_)) }
      }
    }

    if on_disk() != before { earlier = before }
  }
}

test "whatever fails, a save asks exactly when the file isn't as this copy last left it" (
  steps: List<Step>,
) {
  check_saves(steps + [:save(:no_trouble)])
}

test "a save can fail at any call, and be followed by another failure or by someone else" {
  calls = each(0..=max_calls)
  first = each<Trouble>(:glitch(calls), :outage(calls))
  next = each<Step>(:save(:failed_sync(false)), :save(:outage(0)), :change_elsewhere, :put_back)
  check_saves([:save(first), next, :save(:no_trouble)])
}

test "a save has ended before the last of those calls" {
  check_saves([:save(:outage(max_calls))])
  expect title_on_disk() == "Mine 0"
}
