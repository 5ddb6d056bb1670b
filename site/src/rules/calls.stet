// Which batch brings each call of a night.
import ./caller { Side, Verdict }
import ./election { Election, Race, Scoring }
import ./night { Night }

// The first two are for the batch's district, and the last is for the whole election.
pub type Tag = called(Side) | tied | certain

// The verdict that the batch at this position brings, which is :open if it doesn't decide the race.
fn verdict_brought(night: Night, scoring: Scoring, position: Size) -> Verdict {
  require position < night.end()

  if night.standing(scoring, position).verdict() != :open { return :open }
  night.standing(scoring, position + 1).verdict()
}

fn tags_on(election: Election, night: Night, position: Size) -> List<Tag> {
  require position < night.end()

  district = Race.district(night.order[position].district)
  var found: List<Tag> = match verdict_brought(night, :ballots(district), position) {
    :called(side) => [:called(side)]
    :tied => [:tied]
    :open => []
  }

  if verdict_brought(night, election.scoring(:overall), position) != :open { found.push(:certain) }
  found
}

// Each batch's tags, in counting order. A sealed batch has none, as they'd tell how it was cast.
pub fn tags(election: Election, night: Night, now: Size, is_sealed: Bool) -> List<List<Tag>> {
  List.filled_by(night.end(), position => {
    if is_sealed and position >= now { [] } else { tags_on(election, night, position) }
  })
}

// The next moment after `now` at which the watched race is decided, or a district that's in it.
pub fn next_call(election: Election, night: Night, watched: Race, now: Size) -> Size? {
  for position in now..night.end() {
    is_stop = match watched {
      :overall => not tags_on(election, night, position).is_empty()
      :district(_) => verdict_brought(night, :ballots(watched), position) != :open
    }

    if is_stop { return position + 1 }
  }

  none
}
