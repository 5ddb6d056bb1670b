test "a lead that only equals the uncounted ballots isn't called, since they could tie it" {
  expect call(Returns { amber: 60, cyan: 40, uncounted: 20 }) == :open
  expect call(Returns { amber: 60, cyan: 40, uncounted: 19 }) == :called(:amber)
  expect call(Returns { amber: 40, cyan: 60, uncounted: 19 }) == :called(:cyan)
}

test "a level race is tied only once nothing is left" {
  expect call(Returns { amber: 5, cyan: 5, uncounted: 1 }) == :open
  expect call(Returns { amber: 5, cyan: 5, uncounted: 0 }) == :tied
}

test "the band runs from winning none of the uncounted ballots to winning them all" {
  expect Returns { amber: 60, cyan: 40, uncounted: 25 }.standing()
    == Standing { amber: 60, cyan: 40, undecided: 25, lowest: -5, highest: 45 }
}
