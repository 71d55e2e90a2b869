// Looks for a good way to cut a page in two. This is a heuristic, and the rules for a split hold
// whichever cut it finds.
import ./survey { Cell }

// One half gets the cells that have these options for this choice, and the other gets the rest.
pub data Cut { choice: Size, options: Set<Text> }

pub fn Cut.takes(self, cell: Cell) -> Bool { @options.has(cell.picks[@choice]) }

// Returns a cut that leaves cells in both halves, and few combinations. There's none if the cells
// don't differ in any choice.
pub fn find(cells: [Cell], choice_count: Size) -> Cut? {
  // The search counts options many times over, which is quicker if they're numbers.
  var options = List.filled(choice_count, Set<Text>())
  rows = cells.map(
    cell => List.filled_by(choice_count, choice => number(edit options[choice], cell.picks[choice]))
  )

  var everything = Tally {
    counts: options.map(known => List.filled(known.size, 0)),
    distinct: List.filled(choice_count, 0),
  }

  everything.add(rows, 1)

  var best: Cut? = none, smallest = F64.infinity()
  for choice, known in options {
    if known.size < 2 { continue }

    halves = search(everything, rows.group_by(row => row[choice]).values())
    if best is none or halves.share() < smallest {
      smallest = halves.share()
      best = Cut {
        choice,
        options: known.filter(
          option => known.position(option) is some(at) and halves.is_second[at]
        ),
      }
    }
  }

  best
}

fn number(edit known: Set<Text>, option: Str) -> Int {
  known.add(option)
  known.position(option) else panic("it was just added")
}

// A cell's picks, as numbers.
type Row = List<Int>

// Each group has the rows for one option. This moves the group that's best alone to the second
// half, and then moves any group across for as long as that helps.
fn search(everything: Tally, groups: [List<Row>]) -> Halves {
  var halves = Halves.new(everything, groups.size), scores = List<F64>()
  for at, group in groups {
    halves.flip(at, group)
    scores.push(halves.share())
    halves.flip(at, group)
  }

  start = scores.find_min_by(score => score) else panic("there are two groups or more")
  halves.flip(start, groups[start])

  var smallest = scores[start], has_improved = true
  while has_improved {
    has_improved = false
    for at, group in groups {
      halves.flip(at, group)
      if not halves.first.is_empty()
          and not halves.second.is_empty()
          and halves.share() < smallest {
        (smallest, has_improved) = (halves.share(), true)
      } else {
        halves.flip(at, group)
      }
    }
  }

  halves
}

type Halves { first: Tally, second: Tally, is_second: List<Bool> }

fn Halves.new(everything: Tally, group_count: Size) -> Halves {
  nothing = Tally {
    counts: everything.counts.map(counts => List.filled(counts.size, 0)),
    distinct: List.filled(everything.distinct.size, 0),
  }

  Halves { first: everything, second: nothing, is_second: List.filled(group_count, false) }
}

fn Halves.flip(edit self, at: Size, group: [Row]) {
  step = if @is_second[at] { -1 } else { 1 }
  @first.add(group, -step)
  @second.add(group, step)
  @is_second[at] = not @is_second[at]
}

fn Halves.share(self) -> F64 { @first.share() + @second.share() }

// For each choice, how many rows have each option, and how many options have any row.
type Tally { counts: List<List<Int>>, distinct: List<Int> }

// A step of -1 takes the rows away.
fn Tally.add(edit self, rows: [Row], step: Int) {
  for row in rows {
    for choice, option in row {
      edit count = @counts[choice][option]
      if count == 0 { @distinct[choice] += 1 }
      count += step
      if count == 0 { @distinct[choice] -= 1 }
    }
  }
}

fn Tally.is_empty(self) -> Bool { @distinct.has(0) }

// This only ranks cuts, so it needn't be exact. It's a share of the whole page's combinations,
// because their number can be too large for a float, and then every cut would look as bad.
fn Tally.share(self) -> F64 {
  var product = 1.0
  for choice, count in @distinct { product *= F64(count) / F64(@counts[choice].size) }
  product
}
