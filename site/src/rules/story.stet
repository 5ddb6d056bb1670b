// The story of a night is all that the counting order can change: who led, by how much, and when
// the result became certain.
import ./caller { Returns, Side, call }
import ./election { Race }
import ./night { Night, a_call_is_never_reversed }

// A race's returns at every moment, from before the first batch to after the last.
pub fn timeline(night: Night, race: Race) -> List<Returns> {
  List.filled_by(night.end() + 1, moment => night.returns(race, moment))
}

// The first moment at which the race is called. A tie is only certain when its last ballot is in.
pub fn certain_at(night: Night, race: Race) -> Size {
  claim result <= night.end()
  claim call(night.returns(race, result)) != :open
  claim call(night.returns(race, result)) == call(night.totals(race))
  claim every earlier in 0..result { call(night.returns(race, earlier)) == :open }

  for moment in 0..night.end() {
    if call(night.returns(race, moment)) != :open {
      proof a_call_is_never_reversed(night, race, moment, night.end())
      return moment
    }
  }

  night.end()
}

// When the race was called, if that has happened by `now`.
pub fn called_by(night: Night, race: Race, now: Size) -> Size? {
  require now <= night.end()
  claim (result is none) == (call(night.returns(race, now)) == :open)
  claim if result is some(moment) {
    moment <= now
      and call(night.returns(race, moment)) == call(night.returns(race, now))
      and every earlier in 0..moment { call(night.returns(race, earlier)) == :open }
  }

  if call(night.returns(race, now)) == :open { return none }

  proof a_call_is_never_reversed(night, race, now, night.end())
  certain_at(night, race)
}

// The time on the scoreboard stays put for the rest of the night, and is the time on the print.
pub proof fn the_time_of_a_call_never_moves(night: Night, race: Race, now: Size, later: Size) {
  require now <= later <= night.end()
  require called_by(night, race, now) is not none
  claim called_by(night, race, later) == called_by(night, race, now)
  claim called_by(night, race, now) == certain_at(night, race)
}

// This is 0 for a side that never leads.
pub fn biggest_lead(night: Night, side: Side) -> Int {
  var biggest = 0
  for returns in timeline(night, :overall) { biggest = max(biggest, returns.lead(side)) }
  biggest
}

// How often the lead passes from one side to the other. Drawing level isn't a change.
pub fn lead_changes(night: Night) -> Int {
  leaders = timeline(night, :overall).filter_map(returns => returns.leader())
  var changes = 0
  for at in 1..leaders.size {
    if leaders[at] != leaders[at - 1] { changes += 1 }
  }

  changes
}
