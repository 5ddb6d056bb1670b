// The story of a night is all that the counting order can change: who led, by how much, and when
// the result became certain.
import ./caller { Returns, Side, call }
import ./election { Race }
import ./night {
  Night, a_call_is_never_reversed, counting_only_moves_ballots, look_alike,
  uncounted_ballots_are_secret,
}

// A race's returns at every moment, from before the first batch to after the last.
pub fn timeline(night: Night, race: Race) -> List<Returns> {
  claim result.size == night.end() + 1
  claim every moment in 0..=night.end() { result[moment] == night.returns(race, moment) }

  List.filled_by(night.end() + 1, moment => night.returns(race, moment))
}

// Each band that's drawn lies within all those before it, and has the final result inside it.
pub proof fn the_bands_close_on_the_result(
  night: Night,
  race: Race,
  side: Side,
  now: Size,
  later: Size,
) {
  require now <= later <= night.end()

  spec wide = timeline(night, race)[now].band(side)
  spec narrow = timeline(night, race)[later].band(side)
  claim wide.least <= narrow.least <= night.totals(race).votes(side) <= narrow.most <= wide.most

  counting_only_moves_ballots(night, race, now, later)
  counting_only_moves_ballots(night, race, later, night.end())
}

// The first moment at which the race is called. A tie is only certain when its last ballot is in.
pub fn certain_at(night: Night, race: Race) -> Size {
  claim result <= night.end()
  claim call(night.returns(race, result)) != :open
  claim call(night.returns(race, result)) == call(night.totals(race))
  claim every earlier in 0..result { call(night.returns(race, earlier)) == :open }

  for moment in 0..night.end() {
    if call(night.returns(race, moment)) != :open {
      proof a_call_is_never_reversed(night, race, moment, night.end())
      return moment
    }
  }

  night.end()
}

// When the race was called, if that has happened by `now`.
pub fn called_by(night: Night, race: Race, now: Size) -> Size? {
  require now <= night.end()
  claim (result is none) == (call(night.returns(race, now)) == :open)
  claim if result is some(moment) {
    moment <= now
      and call(night.returns(race, moment)) == call(night.returns(race, now))
      and every earlier in 0..moment { call(night.returns(race, earlier)) == :open }
  }

  if call(night.returns(race, now)) == :open { return none }

  proof a_call_is_never_reversed(night, race, now, night.end())
  certain_at(night, race)
}

// The time on the scoreboard stays put for the rest of the night, and is the time on the print.
pub proof fn the_time_of_a_call_never_moves(night: Night, race: Race, now: Size, later: Size) {
  require now <= later <= night.end()
  require called_by(night, race, now) is not none
  claim called_by(night, race, later) == called_by(night, race, now)
  claim called_by(night, race, now) == certain_at(night, race)

  a_call_is_never_reversed(night, race, now, later)
}

pub proof fn a_race_stays_certain(night: Night, race: Race, now: Size) {
  require now <= night.end()
  claim if certain_at(night, race) <= now {
    call(night.returns(race, now)) == call(night.totals(race))
      and called_by(night, race, now) == certain_at(night, race)
  } else {
    called_by(night, race, now) is none
  }

  if certain_at(night, race) <= now {
    a_call_is_never_reversed(night, race, certain_at(night, race), now)
  }
}

// Neither the band so far nor the time of a call depends on how uncounted ballots were cast.
pub proof fn the_story_so_far_is_no_spoiler(one: Night, other: Night, race: Race, now: Size) {
  require look_alike(one, other, now)
  claim timeline(one, race)[..now + 1] == timeline(other, race)[..now + 1]
  claim called_by(one, race, now) == called_by(other, race, now)

  prove every moment in 0..=now { one.returns(race, moment) == other.returns(race, moment) } by {
    uncounted_ballots_are_secret(one, other, race, moment)
  }
}

// This is 0 for a side that never leads.
pub fn biggest_lead(night: Night, side: Side) -> Int {
  claim every moment in 0..=night.end() { night.returns(:overall, moment).lead(side) <= result }
  claim any moment in 0..=night.end() { night.returns(:overall, moment).lead(side) == result }

  var biggest = 0
  for returns in timeline(night, :overall) { biggest = max(biggest, returns.lead(side)) }
  biggest
}

// Who was ahead when the race was last not level.
spec fn last_ahead(line: [Returns]) -> Side? {
  now = try line.last()
  if now.amber == now.cyan { return last_ahead(line[..line.size - 1]) }
  if now.amber > now.cyan { Side.amber } else { Side.cyan }
}

// Whether one side is ahead at this moment, and the last to be ahead before it was the other.
spec fn is_overtaking(line: [Returns], moment: Int) -> Bool {
  now = line.get(moment) else return false
  match last_ahead(line[..moment]) {
    some(:amber) => now.cyan > now.amber
    some(:cyan) => now.amber > now.cyan
    none => false
  }
}

// How often the lead passes from one side to the other. Drawing level isn't a change.
pub fn lead_changes(night: Night) -> Int {
  spec line = timeline(night, :overall)
  claim result == range_list(0, line.size).count(moment => is_overtaking(line, moment))

  var changes = 0, last_leader: Side? = none
  for at, count in timeline(night, :overall) {
    invariant last_leader == last_ahead(line[..at])

    // Each overtaking so far has been counted once.
    invariant changes == range_list(0, at).count(moment => is_overtaking(line, moment))

    leader = count.leader() else continue
    if last_leader == leader.rival() { changes += 1 }
    last_leader = leader
  }

  changes
}
