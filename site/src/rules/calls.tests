import ./election { max_batches }
import ./fixtures { Few, Sketch, Weights, first_batches_from, five_districts }
import ./story { certain_at }

test "the tags and the stops are at the moments of certainty" (
  sketches: List<Sketch>,
  weights: Weights?,
  ids: List<Few>,
) {
  election = five_districts(first_batches_from(sketches, max_batches), weights) else return
  night = Night(election.batches, ids.map(id => Int(id)))
  races = [Race.overall] + List.filled_by(5, at => Race.district(at))
  moments = races.map(race => certain_at(night, election.scoring(race)))

  var expected = List.filled(night.end(), List<Tag>())
  for at in reverse 0..races.size {
    if moments[at] == 0 { continue }
    expected[moments[at] - 1].push(match night.final_standing(:ballots(races[at])).verdict() {
      _ if races[at] == :overall => :certain
      :called(side) => :called(side)
      else => :tied
    })
  }

  expect tags(election, night) == expected
  for now in 0..=night.end() {
    for at, race in races {
      wanted: List<Size> = if race == :overall { moments } else { [moments[at]] }
      expect next_call(election, night, race, now) == wanted.filter(moment => moment > now).min()
    }
  }
}
