import ./fixtures { Sketch, batches_from, small_election }

test "a race's returns come from its own batches" {
  night = Night(small_election().batches, [3, 1, 2, 4, 5])
  expect night.returns(:overall, 0) == Returns { amber: 0, cyan: 0, uncounted: 500 }
  expect night.returns(:overall, 2) == Returns { amber: 170, cyan: 150, uncounted: 180 }
  expect night.returns(:district(0), 2) == Returns { amber: 160, cyan: 40, uncounted: 100 }
  expect night.totals(:district(1)) == Returns { amber: 80, cyan: 120, uncounted: 0 }
}

test "ids that are repeated, unknown or missing still count each batch once" {
  expect Night(small_election().batches, [4, 99, 4, 2]).ids() == [4, 2, 1, 3, 5]
}

test "any order ends with the ballots that were cast" (sketches: List<Sketch>, ids: List<Int>) {
  cast = batches_from(sketches)
  totals = Night(cast, ids).totals(:overall)
  expect totals.amber == cast.sum(batch => batch.amber)
  expect totals.cyan == cast.sum(batch => batch.cyan)
}
