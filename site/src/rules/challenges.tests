import random
import ./fixtures { Few, Sketch, batches_from, small_election }

test "only a seesaw's solution can be beaten" (sketches: List<Sketch>, seed: u16) {
  as_cast = Night(batches_from(sketches[..min(sketches.size, 8)]), [])
  var ids = as_cast.ids(), rng = random.new(seed)
  rng.shuffle(edit ids)
  for stunt in Stunt.all {
    best = stunt.score(Night(solve(stunt, as_cast), []))
    score = stunt.score(Night(as_cast.cast, ids))
    match stunt {
      :seesaw => expect solve(stunt, as_cast).sorted_by(batch => batch.id) == as_cast.cast
      :early_night => expect best <= score
      else => expect best >= score
    }
  }
}

test "an election of one batch offers no comeback, seesaw or change of hour" {
  election = Election { ..small_election(), batches: [small_election().batches[0]] }
  expect challenges_for(election).map(challenge => challenge.brief(election))
    == ["Put Cyd 100 ahead."]
}

test "a tie is certain sooner if an empty batch is counted last" {
  votes: List<(Few, Few)> = [(0, 0), (1, 0), (0, 1)]
  sketches = votes.map(((amber, cyan)) => Sketch { district: 0, kind: :town, amber, cyan })
  night = Night(batches_from(sketches), [])
  expect Stunt.early_night.score(Night(solve(:early_night, night), [])) == 2
}

test "a seesaw is offered even if the two closest batches cancel out" {
  batches: List<Batch> = [
    Batch { id: 1, district: 0, kind: :town, amber: 60, cyan: 40 },
    Batch { id: 2, district: 0, kind: :country, amber: 40, cyan: 60 },
    Batch { id: 3, district: 1, kind: :mail, amber: 70, cyan: 30 },
  ]
  offered = challenges_for(Election { ..small_election(), batches })
  expect offered.first_where(challenge => challenge.stunt == :seesaw)?.goal == 1
}

fn every_order(ids: [Int]) -> List<List<Int>> {
  if ids.is_empty() { return [[]] }
  ids.flat_map(last => every_order(ids.filter(id => id != last)).map(rest => rest + [last]))
}

test "a trick shot is offered just when some order can do it" (sketches: List<Sketch>) {
  var batches = batches_from(sketches).filter(batch => batch.size() > 0)
  batches.truncate(5)
  if batches.is_empty() { return }

  election = Election { ..small_election(), districts: ["A", "B", "C", "D", "E"], batches }
  nights = every_order(batches.map(batch => batch.id)).map(ids => Night(batches, ids))
  possible = Stunt.all.filter(stunt => match stunt {
    :early_night | :cliffhanger => nights.any(night => stunt.score(night) != stunt.score(nights[0]))
    else => nights.any(night => stunt.score(night) > 0)
  })

  expect challenges_for(election).map(challenge => challenge.stunt) == possible
}
