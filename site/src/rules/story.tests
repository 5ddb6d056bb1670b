import ./election { Batch }
import ./fixtures { small_election }

const by_ballots = Scoring.ballots(:overall)

fn night_of(votes: [(u8, u8)]) -> Night {
  cast = List.filled_by(votes.size, id => {
    Batch { id, district: 0, kind: :town, amber: votes[id].0, cyan: votes[id].1 }
  })

  Night(cast, [])
}

test "two orders tell different stories" {
  // Ann's lead goes -100, -140, -20, 40, 40.
  comeback = Night(small_election().batches, [1, 2, 3, 4, 5])
  expect biggest_lead(comeback, by_ballots, :cyan) == 140
    and biggest_lead(comeback, by_ballots, :amber) == 40
  expect lead_changes(comeback, by_ballots) == 1
  expect certain_at(comeback, by_ballots) == 4
  expect certain_at(comeback, :ballots(:district(0))) == 3

  // Here it goes 120, 180, 180, 80, 40. The lead of 80 isn't enough, since 80 are uncounted.
  landslide = Night(small_election().batches, [3, 4, 5, 1, 2])
  expect biggest_lead(landslide, by_ballots, :cyan) == 0
    and biggest_lead(landslide, by_ballots, :amber) == 180
  expect lead_changes(landslide, by_ballots) == 0
  expect certain_at(landslide, by_ballots) == 5
}

test "the lead changes only when it reaches the other side" {
  expect lead_changes(night_of([(2, 0), (0, 2), (1, 0)]), by_ballots) == 0
  expect lead_changes(night_of([(2, 0), (0, 2), (0, 1)]), by_ballots) == 1
  expect lead_changes(
    night_of([(1, 1), (0, 1), (2, 0), (0, 1), (1, 1), (0, 1), (3, 0)]),
    by_ballots,
  ) == 3
}

test "a tie is certain only at the last ballot" {
  expect certain_at(night_of([(9, 0), (0, 8), (0, 1)]), by_ballots) == 3
}

test "a call has no time until it's made, and then keeps the one it had" {
  night = night_of([(3, 0), (6, 0), (0, 2), (0, 1)])
  expect List.filled_by(5, now => called_by(night, by_ballots, now)) == [none, none, 2, 2, 2]
}

test "the same night tells another story in seats" {
  // South goes to Cyd at the first batch, and North to Ann at the third.
  night = Night(small_election().batches, [1, 2, 3, 4, 5])
  (scoring, leads, changes, certain) = each(
    (Scoring.seats([5, 2]), [3, 2], 1, 3),
    (Scoring.seats([2, 5]), [0, 5], 0, 1),
    (Scoring.seats([2, 2]), [0, 2], 0, 3),
  )
  expect [Side.amber, Side.cyan].map(side => biggest_lead(night, scoring, side)) == leads
  expect lead_changes(night, scoring) == changes and certain_at(night, scoring) == certain
}
