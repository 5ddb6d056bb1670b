import random
import ./fixtures {
  Few, Sketch, Weights, batches_from, first_batches_from, five_districts, seats_from,
  small_election, weighted_sample,
}

const by_ballots = Scoring.ballots(:overall)

test "only a seesaw's solution can be beaten" (sketches: List<Sketch>, seed: u16) {
  as_cast = Night(batches_from(sketches[..min(sketches.size, 8)]), [])
  var ids = as_cast.ids(), rng = random.new(seed)
  rng.shuffle(edit ids)
  for stunt in Stunt.all {
    best = stunt.score(Night(solve(stunt, as_cast, by_ballots), []), by_ballots)
    score = stunt.score(Night(as_cast.cast, ids), by_ballots)
    match stunt {
      :seesaw =>
        expect solve(stunt, as_cast, by_ballots).sorted_by(batch => batch.id) == as_cast.cast
      :early_night => expect best <= score
      else => expect best >= score
    }
  }
}

test "an election of one batch offers no comeback, seesaw or change of hour" {
  election = Election { ..small_election(), batches: [small_election().batches[0]] }
  expect challenges_for(election).map(challenge => challenge.brief(election))
    == ["Put Cyd 100 ahead."]
}

test "a tie is certain sooner if an empty batch is counted last" {
  votes: List<(Few, Few)> = [(0, 0), (1, 0), (0, 1)]
  sketches = votes.map(((amber, cyan)) => Sketch { district: 0, kind: :town, amber, cyan })
  night = Night(batches_from(sketches), [])
  solved = Night(solve(:early_night, night, by_ballots), [])
  expect Stunt.early_night.score(solved, by_ballots) == 2
}

test "a seesaw is offered even if the two closest batches cancel out" {
  batches: List<Batch> = [
    Batch { id: 1, district: 0, kind: :town, amber: 60, cyan: 40 },
    Batch { id: 2, district: 0, kind: :country, amber: 40, cyan: 60 },
    Batch { id: 3, district: 1, kind: :mail, amber: 70, cyan: 30 },
  ]
  offered = challenges_for(Election { ..small_election(), batches })
  expect offered.first_where(challenge => challenge.stunt == :seesaw)?.goal == 1
}

fn every_order(ids: [Int]) -> List<List<Int>> {
  if ids.is_empty() { return [[]] }
  ids.flat_map(last => every_order(ids.filter(id => id != last)).map(rest => rest + [last]))
}

test "a trick shot is offered just when some order can do it" (sketches: List<Sketch>) {
  batches = first_batches_from(sketches, 5)
  election = five_districts(batches, none) else return
  nights = every_order(batches.map(batch => batch.id)).map(ids => Night(batches, ids))
  possible = Stunt.all.filter(stunt => match stunt {
    :early_night | :cliffhanger =>
      nights.any(night => stunt.score(night, by_ballots) != stunt.score(nights[0], by_ballots))
    else => nights.any(night => stunt.score(night, by_ballots) > 0)
  })

  expect challenges_for(election).map(challenge => challenge.stunt) == possible
}

test "in seats, each goal is the best of every order, and is offered just when it has a point" (
  sketches: List<Sketch>,
  weights: Weights,
) {
  set_time_limit(5m)
  (batches, seats) = (first_batches_from(sketches, 5), seats_from(weights))
  election = five_districts(batches, weights) else return
  nights = every_order(batches.map(batch => batch.id)).map(ids => Night(batches, ids))
  offered = challenges_for(election)
  for stunt in Stunt.all {
    scores = nights.map(night => stunt.score(night, :seats(seats))).sorted()
    (least, most) = (scores[0], scores[scores.size - 1])
    challenge = offered.first_where(it => it.stunt == stunt)
    expect (challenge is not none)
      == if stunt is :early_night | :cliffhanger { least < most } else { most > 0 }

    if challenge is some(set) {
      expect set.is_met(Night(batches, set.solution))
      if stunt != :seesaw {
        expect set.goal == if stunt == :early_night { least } else { most }
      }
    }
  }
}

test "a landslide is for the winner of the seats, who may have fewer ballots" {
  briefs = challenges_for(weighted_sample()).map(challenge => challenge.brief(weighted_sample()))
  expect briefs[..2]
    == ["Put Indigo 7 seats ahead.", "Put Marigold 5 seats ahead, and watch it melt."]
  expect briefs[3] == "Make the result certain by 9:30 pm."
}
