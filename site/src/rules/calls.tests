import ./election { Batch, max_batches_per_district }
import ./fixtures { Few, Sketch, batches_from, small_election }
import ./seats { Seats }
import ./story { certain_at }

// This has five districts, of which some may have no batches.
fn election_from(sketches: [Sketch], seats: Few) -> Election {
  var batches: List<Batch> = [Batch { id: -1, district: 0, kind: :town, amber: 1, cyan: 1 }]
  for batch in batches_from(sketches) {
    is_full = batches.count(other => other.district == batch.district) == max_batches_per_district
    if batch.size() > 0 and not is_full { batches.push(batch) }
  }

  Election {
    ..small_election(),
    districts: ["A", "B", "C", "D", "E"],
    batches,
    seats: if seats == 0 { none } else { List.filled_by(5, at => Seats(at % seats + 1)) },
  }
}

test "the tags and the stops are at the moments of certainty" (
  sketches: List<Sketch>,
  seats: Few,
  ids: List<Few>,
) {
  election = election_from(sketches, seats)
  night = Night(election.batches, ids.map(id => Int(id)))
  races = [Race.overall] + List.filled_by(5, at => Race.district(at))
  moments = races.map(race => certain_at(night, election.scoring(race)))

  var expected = List.filled(night.end(), List<Tag>())
  for at in reverse 0..races.size {
    if moments[at] == 0 { continue }
    expected[moments[at] - 1].push(match night.outcome(:ballots(races[at])).verdict() {
      _ if races[at] == :overall => :certain
      :called(side) => :called(side)
      else => :tied
    })
  }

  expect tags(election, night) == expected
  for now in 0..=night.end() {
    for at, race in races {
      wanted: List<Size> = if race == :overall { moments } else { [moments[at]] }
      expect next_call(election, night, race, now) == wanted.filter(moment => moment > now).min()
    }
  }
}
