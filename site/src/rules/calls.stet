// Which batch brings each call of a night.
import ./caller { Side, Verdict }
import ./election { Election, Race, Scoring }
import ./night { Night, each_moment_counts_the_next_batch, look_alike, the_standing_is_no_spoiler }
import ./story { a_race_stays_certain, certain_at, the_story_so_far_is_no_spoiler }

// The first two are for the batch's district, and the last is for the whole election.
pub type Tag = called(Side) | tied | certain

// The verdict that the batch at this position brings, which is :open if it doesn't decide the race.
fn verdict_brought(night: Night, scoring: Scoring, position: Size) -> Verdict {
  require position < night.end()
  claim result
    == if certain_at(night, scoring) == position + 1 {
      night.final_standing(scoring).verdict()
    } else {
      :open
    }

  claim (result != :open) == (certain_at(night, scoring) == position + 1)

  proof a_race_stays_certain(night, scoring, position)
  if night.standing(scoring, position).verdict() != :open { return :open }
  night.standing(scoring, position + 1).verdict()
}

// The tags that a batch should have, by the times on the caller's desk and in "Certain at".
spec fn tags_due(election: Election, night: Night, position: Size) -> [Tag] {
  require position < night.end()

  district = Scoring.ballots(:district(night.order[position].district))
  own: [Tag] = match night.final_standing(district).verdict() {
    _ if certain_at(night, district) != position + 1 => []
    :called(side) => [:called(side)]
    else => [:tied]
  }

  if certain_at(night, election.scoring(:overall)) == position + 1 {
    own + [Tag.certain]
  } else {
    own
  }
}

fn tags_on(election: Election, night: Night, position: Size) -> List<Tag> {
  require position < night.end()
  claim result == tags_due(election, night, position)

  district = Race.district(night.order[position].district)
  var found: List<Tag> = match verdict_brought(night, :ballots(district), position) {
    :called(side) => [:called(side)]
    :tied => [:tied]
    :open => []
  }

  if verdict_brought(night, election.scoring(:overall), position) != :open { found.push(:certain) }
  found
}

// Each batch's tags, in counting order.
pub fn tags(election: Election, night: Night) -> List<List<Tag>> {
  claim result.size == night.end()
  claim every position, found in result { found == tags_due(election, night, position) }

  List.filled_by(night.end(), position => tags_on(election, night, position))
}

// So every district that's decided during the night has a tag, on a batch of its own.
pub proof fn a_district_is_decided_by_its_own_batch(night: Night, district: Size) {
  spec moment = certain_at(night, :ballots(:district(district)))
  claim moment == 0 or night.order[moment - 1].district == district

  if moment > 0 {
    each_moment_counts_the_next_batch(night, :district(district), moment - 1)
  }
}

pub proof fn nothing_is_tagged_twice(election: Election, night: Night, first: Size, second: Size) {
  require first < second < night.end()

  spec one = tags(election, night)[first]
  spec other = tags(election, night)[second]
  claim not (one.has(:certain) and other.has(:certain))
  claim if night.order[first].district == night.order[second].district {
    one.all(tag => tag == :certain) or other.all(tag => tag == :certain)
  }
}

proof fn a_call_so_far_is_no_spoiler(one: Night, other: Night, scoring: Scoring, now: Size) {
  require look_alike(one, other, now)
  claim if min(certain_at(one, scoring), certain_at(other, scoring)) <= now {
    certain_at(one, scoring) == certain_at(other, scoring)
      and one.final_standing(scoring).verdict() == other.final_standing(scoring).verdict()
  }

  the_story_so_far_is_no_spoiler(one, other, scoring, now)
  the_standing_is_no_spoiler(one, other, scoring, now)
  a_race_stays_certain(one, scoring, now)
  a_race_stays_certain(other, scoring, now)
}

pub proof fn the_tags_so_far_are_no_spoiler(
  election: Election,
  one: Night,
  rigged: Election,
  other: Night,
  now: Size,
) {
  require election.seats == rigged.seats and look_alike(one, other, now)
  claim tags(election, one)[..now] == tags(rigged, other)[..now]

  prove every position in 0..now {
    tags_due(election, one, position) == tags_due(rigged, other, position)
  } by {
    a_call_so_far_is_no_spoiler(one, other, :ballots(:district(one.order[position].district)), now)
    a_call_so_far_is_no_spoiler(one, other, election.scoring(:overall), now)
  }
}

// Whether someone who's watching this race wants the count to stop at this moment.
spec fn is_stop(election: Election, night: Night, watched: Race, moment: Int) -> Bool {
  certain_at(night, election.scoring(watched)) == moment
    or (watched == :overall
      and any district: Size { certain_at(night, :ballots(:district(district))) == moment })
}

// The next moment after `now` at which the watched race is decided, or a district that's in it.
pub fn next_call(election: Election, night: Night, watched: Race, now: Size) -> Size? {
  claim if result is some(next) {
    now < next <= night.end() and is_stop(election, night, watched, next)
  }

  claim every passed in now + 1..(result else night.end() + 1) {
    not is_stop(election, night, watched, passed)
  }

  claim (result is none)
    == (certain_at(night, election.scoring(watched)) <= now
      and (watched != :overall
        or every district: Size { certain_at(night, :ballots(:district(district))) <= now }))

  for position in now..night.end() {
    invariant not (now < certain_at(night, election.scoring(watched)) <= position)
    invariant watched != :overall or every district: Size {
      not (now < certain_at(night, :ballots(:district(district))) <= position)
    }

    // Of the districts, only the batch's own can be decided here.
    prove every district: Size {
      certain_at(night, :ballots(:district(district))) != position + 1
        or district == night.order[position].district
    } by {
      a_district_is_decided_by_its_own_batch(night, district)
    }

    brings_call = match watched {
      :overall => not tags_on(election, night, position).is_empty()
      :district(_) => verdict_brought(night, :ballots(watched), position) != :open
    }

    if brings_call { return position + 1 }
  }

  none
}

// Whether any call is left is something that the caller knows too.
pub proof fn having_no_calls_left_is_no_spoiler(
  election: Election,
  one: Night,
  rigged: Election,
  other: Night,
  watched: Race,
  now: Size,
) {
  require election.seats == rigged.seats and look_alike(one, other, now)
  claim (next_call(election, one, watched, now) is none)
    == (next_call(rigged, other, watched, now) is none)

  a_call_so_far_is_no_spoiler(one, other, election.scoring(watched), now)
  prove every district: Size {
    (certain_at(one, :ballots(:district(district))) <= now)
      == (certain_at(other, :ballots(:district(district))) <= now)
  } by {
    a_call_so_far_is_no_spoiler(one, other, :ballots(:district(district)), now)
  }
}
