// The story of a night is all that the counting order can change: who led, by how much, and when
// the result became certain.
//
// Each claim here is a promise that README.md makes. Those that compare several calls come after
// the code, and the steps toward them are at the end of night.stet.
import ./caller { Side, Standing }
import ./election { Scoring }
import ./night {
  Night, a_call_is_never_reversed, counting_narrows_the_band, look_alike,
  nothing_is_won_before_the_count, the_standing_is_no_spoiler,
}

// A race's standing at every moment, from before the first batch to after the last.
pub fn timeline(night: Night, scoring: Scoring) -> List<Standing> {
  claim result.size == night.end() + 1
  claim every moment in 0..=night.end() { result[moment] == night.standing(scoring, moment) }

  List.filled_by(night.end() + 1, moment => night.standing(scoring, moment))
}

// The first moment at which the race is called, or can only be a tie.
pub fn certain_at(night: Night, scoring: Scoring) -> Size {
  claim result <= night.end()
  claim night.standing(scoring, result).verdict() != :open
  claim night.standing(scoring, result).verdict() == night.final_standing(scoring).verdict()
  claim every earlier in 0..result { night.standing(scoring, earlier).verdict() == :open }

  for moment in 0..night.end() {
    if night.standing(scoring, moment).verdict() != :open {
      proof a_call_is_never_reversed(night, scoring, moment, night.end())
      return moment
    }
  }

  night.end()
}

// When the race was called, if that has happened by `now`.
pub fn called_by(night: Night, scoring: Scoring, now: Size) -> Size? {
  require now <= night.end()
  claim (result is none) == (night.standing(scoring, now).verdict() == :open)
  claim if result is some(moment) {
    moment <= now
      and night.standing(scoring, moment).verdict() == night.standing(scoring, now).verdict()
      and every earlier in 0..moment { night.standing(scoring, earlier).verdict() == :open }
  }

  if night.standing(scoring, now).verdict() == :open { return none }

  proof a_call_is_never_reversed(night, scoring, now, night.end())
  certain_at(night, scoring)
}

// This is 0 for a side that never leads.
pub fn biggest_lead(night: Night, scoring: Scoring, side: Side) -> Int {
  claim every moment in 0..=night.end() { night.standing(scoring, moment).lead(side) <= result }
  claim any moment in 0..=night.end() { night.standing(scoring, moment).lead(side) == result }

  proof nothing_is_won_before_the_count(night, scoring)
  var biggest = 0
  for standing in timeline(night, scoring) { biggest = max(biggest, standing.lead(side)) }
  biggest
}

// Who was ahead when the race was last not level.
spec fn last_ahead(line: [Standing]) -> Side? {
  now = try line.last()
  if now.amber == now.cyan { return last_ahead(line[..line.size - 1]) }
  if now.amber > now.cyan { Side.amber } else { Side.cyan }
}

// Whether one side is ahead at this moment, and the last to be ahead before it was the other.
spec fn is_overtaking(line: [Standing], moment: Int) -> Bool {
  now = line.get(moment) else return false
  match last_ahead(line[..moment]) {
    some(:amber) => now.cyan > now.amber
    some(:cyan) => now.amber > now.cyan
    none => false
  }
}

// How often the lead passes from one side to the other. Drawing level isn't a change.
pub fn lead_changes(night: Night, scoring: Scoring) -> Int {
  spec line = timeline(night, scoring)
  claim result == range_list(0, line.size).count(moment => is_overtaking(line, moment))

  var changes = 0, last_leader: Side? = none
  for at, standing in timeline(night, scoring) {
    invariant last_leader == last_ahead(line[..at])

    // Each overtaking so far has been counted once.
    invariant changes == range_list(0, at).count(moment => is_overtaking(line, moment))

    leader = standing.leader() else continue
    if last_leader == leader.rival() { changes += 1 }
    last_leader = leader
  }

  changes
}

// Promise: the band narrows, and never rules out the result

// Each band that's drawn lies within all those before it, and has the final result inside it.
pub proof fn the_bands_close_on_the_result(night: Night, scoring: Scoring, now: Size, later: Size) {
  require now <= later <= night.end()

  spec wide = timeline(night, scoring)[now]
  spec narrow = timeline(night, scoring)[later]
  spec margin = night.final_standing(scoring).lead(:amber)
  claim wide.lowest <= narrow.lowest <= margin <= narrow.highest <= wide.highest

  counting_narrows_the_band(night, scoring, now, later)
  counting_narrows_the_band(night, scoring, later, night.end())
}

// Promise: the moment of certainty never moves

// A race is open until its moment of certainty. From then on it has its final verdict, and the time
// on the scoreboard stays put, and is the time on the print.
pub proof fn a_race_stays_certain(night: Night, scoring: Scoring, now: Size) {
  require now <= night.end()
  claim if certain_at(night, scoring) <= now {
    night.standing(scoring, now).verdict() == night.final_standing(scoring).verdict()
      and called_by(night, scoring, now) == certain_at(night, scoring)
  } else {
    called_by(night, scoring, now) is none
  }

  if certain_at(night, scoring) <= now {
    a_call_is_never_reversed(night, scoring, certain_at(night, scoring), now)
  }
}

// Promise: the story so far gives nothing away

// Neither the band so far nor the time of a call depends on how uncounted ballots were cast.
pub proof fn the_story_so_far_is_no_spoiler(one: Night, other: Night, scoring: Scoring, now: Size) {
  require look_alike(one, other, now)
  claim timeline(one, scoring)[..now + 1] == timeline(other, scoring)[..now + 1]
  claim called_by(one, scoring, now) == called_by(other, scoring, now)

  prove every moment in 0..=now {
    one.standing(scoring, moment) == other.standing(scoring, moment)
  } by {
    the_standing_is_no_spoiler(one, other, scoring, moment)
  }
}
