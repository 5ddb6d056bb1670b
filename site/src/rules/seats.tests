import ./fixtures { Few }

fn district(seats: Seats, amber: Size, cyan: Size, uncounted: Size) -> District {
  District { seats, returns: Returns { amber, cyan, uncounted } }
}

test "seats go to a district's winner when it's called, and a tied district's to nobody" {
  districts = [
    district(1, 9, 0, 8), district(2, 0, 9, 0), district(4, 9, 0, 10), district(8, 5, 5, 0),
  ]
  expect add_up(districts)
    == Standing { amber: 1, cyan: 2, undecided: 4, nobody: 8, lowest: -5, highest: 3 }
}

test "a district whose lead equals its uncounted ballots can be tied, but can't be lost" {
  standing = add_up([district(3, 60, 40, 0), district(3, 30, 10, 20)])
  expect standing == Standing { amber: 3, cyan: 0, undecided: 3, nobody: 0, lowest: 3, highest: 6 }
  expect standing.verdict() == :called(:amber)
  expect add_up([district(3, 60, 40, 0), district(3, 30, 10, 21)]).verdict() == :open
}

test "equal seats are a tie, whoever has more ballots and however many are uncounted" {
  expect add_up([district(2, 90, 0, 10), district(2, 0, 50, 10)]).verdict() == :tied
}

// Amber's final margin in seats, for each way to cast the uncounted ballots.
fn every_ending(districts: [District]) -> List<Int> {
  District { seats, returns } = districts.first() else return [0]
  every_ending(districts[1..]).flat_map(rest => List.filled_by(returns.uncounted + 1, more => {
    (amber, cyan) = (returns.amber + more, returns.cyan + returns.uncounted - more)
    rest + (if amber == cyan { 0 } else if amber > cyan { seats } else { -seats })
  }))
}

test "the call agrees with every way to cast the ballots" (drawn: List<(Few, Few, Few, Few)>) {
  districts = drawn[..min(drawn.size, 4)].map(((seats, amber, cyan, uncounted)) => {
    district(seats + 1, amber, cyan, uncounted)
  })

  (standing, endings) = (add_up(districts), every_ending(districts))
  expect standing.lowest == endings.min() and standing.highest == endings.max()
  expect (standing.verdict() == :called(:amber)) == endings.all(margin => margin > 0)
  expect (standing.verdict() == :called(:cyan)) == endings.all(margin => margin < 0)
  expect (standing.verdict() == :tied) == endings.all(margin => margin == 0)
}
