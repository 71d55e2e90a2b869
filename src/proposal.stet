// A split as it's offered to the worker, with a title and a count of holes for each new page.
import big { Integer }
import unicode
import ./catalog { Part }
import ./holes { Coverage }
import ./report { Report }
import ./split
import ./stock { Stock }
import ./survey { Cell, Choice }

// A title names a part's options only if it has this few.
const max_options_in_title = 3

pub data Proposal { parts: List<Part>, coverages: List<Coverage> }

pub fn Proposal.missing(self) -> Integer {
  var total = Integer.from_int(0)
  for coverage in @coverages { total = total.add(coverage.missing) }
  total
}

// Returns none unless the page is mostly holes.
pub fn for_page(stock: Stock, title: Str, report: Report) -> Proposal? {
  if not report.coverage.is_mostly_holes { return none }

  choices = report.survey.choices
  groups = split.divide(report.survey.cells, choices.size)
  var parts =
    groups.map(cells => Part { title, items: cells.flat_map(cell => cell.items).sorted() })

  // A part whose items have a name of their own goes by that.
  page_name = stock.shared_name(report.items)
  for edit part in parts {
    name = stock.shared_name(part.items)
    if not unicode.equals_no_case(name, page_name) { part.title = name }
  }

  namesakes = List.filled_by(parts.size, at => at).group_by(at => parts[at].title)
  for _, positions in namesakes {
    if positions.size == 1 { continue }
    for index, ending in endings(positions.map(at => groups[at]), choices) {
      parts[positions[index]].title.add(" - {ending}")
    }
  }

  Proposal { parts, coverages: groups.map(cells => Coverage.of(cells, choices.size)) }
}

// Returns words that tell these groups apart. They're the options of the choice that does it with
// the fewest, or failing that, numbers.
fn endings(groups: [List<Cell>], choices: [Choice]) -> List<Text> {
  candidates = List.filled_by(choices.size, choice => groups.map(cells => {
    Set.of(cells.map(cell => cell.picks[choice])).keys()
  }))

  usable = candidates.filter(options => {
    options.all(own => own.size <= max_options_in_title)
      and Set.of(options.map(own => own.sorted())).size == groups.size
  })

  best = usable.min_by(options => options.sum(own => own.size))
    else return List.filled_by(groups.size, at => "{at + 1}")
  best.map(own => own.map(option => if option.is_empty() { "other" } else { option }).join("/"))
}
