// Lays a page out by the paths that a shopper can take through its choices.
import ./survey { Cell, Choice, Survey }

// A point that a shopper can reach by making these first picks. `offered` has each option of the
// next choice that leads to an item, and how many items it leads to. Any other is a dead end.
pub data Fork { picks: List<Text>, offered: Map<Text, Int> }

pub fn Fork.dead_ends(self, choices: [Choice]) -> List<Text> {
  choices[@picks.size].options.filter(option => not @offered.has(option))
}

// Returns each fork at the last choice, and each earlier one that has a dead end, in the order of
// the options. Nothing behind a dead end is listed, so there are at most as many forks for each
// choice as there are items, however many combinations are missing.
pub fn forks(page: Survey) -> List<Fork> {
  var found = List<Fork>()
  if page.choices.is_empty() { return found }

  positions = page.choices.map(choice => positions_of(choice.options))
  add_forks(edit found, positions, page.cells, 0)
  found
}

fn positions_of(options: [Text]) -> Map<Text, Int> {
  var positions = Map<Text, Int>()
  for position, option in options { positions[option] = position }
  positions
}

// The cells all have the same first `depth` picks.
fn add_forks(edit found: List<Fork>, positions: [Map<Text, Int>], cells: [Cell], depth: Size) {
  branches = cells.group_by(cell => cell.picks[depth])
  is_last = depth + 1 == positions.size
  if not is_last {
    for option in branches.keys().sorted_by(option => positions[depth][option]) {
      add_forks(edit found, positions, branches[option], depth + 1)
    }
  }

  if is_last or branches.size < positions[depth].size {
    offered = branches.map((option, branch) => (copy option, branch.sum(cell => cell.items.size)))
    found.push(Fork { picks: copy cells[0].picks[..depth], offered: Map.of_pairs(offered) })
  }
}
