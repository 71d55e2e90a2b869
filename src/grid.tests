import ./holes { Coverage }
import ./samples { Row, stock_of, survey_all, survey_table }

fn dead_ends(table: Str) -> List<Text> {
  page = survey_table(table)
  forks(page)
    .flat_map(fork => fork.dead_ends(page.choices).map(option => (fork.picks + [option]).join(" ")))
}

test "a dead end is reported where the shopper meets it, which depends on the order" {
  expect dead_ends("color,cloth,size Red,Wool,M Red,Wool,S Red,Silk,S Blue,Wool,M Blue,Wool,S")
    == ["Red Silk M", "Blue Silk"]
  expect dead_ends("size,color,cloth M,Red,Wool S,Red,Wool S,Red,Silk M,Blue,Wool S,Blue,Wool")
    == ["S Blue Silk", "M Red Silk", "M Blue Silk"]
}

test "each missing combination is behind exactly one dead end" (rows: List<Row>) {
  page = survey_all(stock_of(rows))
  var hidden = 0
  for fork in forks(page) {
    var behind = fork.dead_ends(page.choices).size
    for later in page.choices[fork.picks.size + 1..] { behind *= later.options.size }
    hidden += behind

    for option in fork.dead_ends(page.choices) {
      expect not page.cells.any(cell => cell.picks.starts_with(fork.picks + [option]))
    }
  }

  expect Coverage.of(page.cells, page.choices.size).missing.to_int() == hidden
}

test "each option at a fork counts the items behind it, and no item is left out" (rows: List<Row>) {
  stock = stock_of(rows)
  page = survey_all(stock)
  paths = stock.items.map(item => page.choices.map(choice => copy item.value(choice.attribute)))
  var reached = 0
  for fork in forks(page) {
    for option, count in fork.offered {
      expect count == paths.count(path => path.starts_with(fork.picks + [option]))
      if fork.picks.size + 1 == page.choices.size { reached += count }
    }
  }

  expect page.choices.is_empty() or reached == rows.size
}
