// How the page puts the count into words.
import ./caller { Returns, call }
import ./election { Election, Race }
import ./night { Night }
import ./story

const polls_close_at_minute = 20 * 60
const minutes_per_batch = 15

pub fn clock(moment: Size) -> Text {
  minute = (polls_close_at_minute + moment * minutes_per_batch) % (24 * 60)
  hour = minute / 60
  half = if hour < 12 { "am" } else { "pm" }
  "{(hour + 11) % 12 + 1}:{(minute % 60).zero_pad(2)} {half}"
}

pub fn margin(election: Election, amber_lead: Int) -> Text {
  require amber_lead > Int.min_value()
  claim never panics
  claim if amber_lead > 0 {
    result == "{election.amber_name} by {amber_lead.with_commas()}"
  }

  claim if amber_lead < 0 {
    result == "{election.cyan_name} by {amber_lead.abs().with_commas()}"
  }

  claim if amber_lead == 0 { result == "a tie" }

  if amber_lead == 0 { return "a tie" }
  leader = election.candidate(if amber_lead > 0 { :amber } else { :cyan })
  "{leader} by {amber_lead.abs().with_commas()}"
}

pub fn headline(election: Election, count: Returns) -> Text {
  spec verdict = call(count)
  claim result == match verdict {
    :called(:amber) => "{election.amber_name} wins"
    :called(:cyan) => "{election.cyan_name} wins"
    :tied => "It's a tie"
    :open if count.amber > count.cyan => "{election.amber_name} leads, for now"
    :open if count.cyan > count.amber => "{election.cyan_name} leads, for now"
    :open if count.amber == 0 => "Nothing counted yet"
    :open => "Level, for now"
  }

  match (call(count), count.leader()) {
    (:called(side), _) => "{election.candidate(side)} wins"
    (:tied, _) => "It's a tie"
    (:open, some(side)) => "{election.candidate(side)} leads, for now"
    (:open, none) => if count.counted() == 0 { "Nothing counted yet" } else { "Level, for now" }
  }
}

// The comparison that the caller makes.
pub fn reason(count: Returns) -> Text {
  spec gap = (max(count.amber, count.cyan) - min(count.amber, count.cyan)).with_commas()
  spec left = count.uncounted.with_commas()
  spec verdict = call(count)
  claim result == match verdict {
    _ if count.uncounted == 0 => "Every ballot is counted."
    :called(_) => "Called: a lead of {gap} exceeds {left} uncounted."
    else => "No call: a lead of {gap} doesn't exceed {left} uncounted."
  }

  lead = count.lead(:amber).abs().with_commas()
  uncounted = count.uncounted.with_commas()
  if count.uncounted == 0 { return "Every ballot is counted." }
  if call(count) == :open {
    return "No call: a lead of {lead} doesn't exceed {uncounted} uncounted."
  }

  "Called: a lead of {lead} exceeds {uncounted} uncounted."
}

// The two ends of the band.
pub fn possible(election: Election, count: Returns) -> Text {
  // These are the margins if every uncounted ballot goes one way, and then the other.
  spec all_cyan = margin(election, count.amber - (count.cyan + count.uncounted))
  spec all_amber = margin(election, (count.amber + count.uncounted) - count.cyan)
  claim if count.uncounted == 0 {
    result == "Final result: {all_amber}"
  } else {
    result == "Still possible: from {all_cyan} to {all_amber}"
  }

  lowest = margin(election, count.standing().lowest)
  highest = margin(election, count.standing().highest)
  if count.uncounted == 0 { return "Final result: {lowest}" }
  "Still possible: from {lowest} to {highest}"
}

// What the caller's desk says of a race.
pub fn desk_call(election: Election, night: Night, race: Race, now: Size) -> Text {
  require now <= night.end()

  // Whatever the desk announces is how the race ends.
  spec time = clock(story.certain_at(night, :ballots(race)))
  claim result == match call(night.totals(race)) {
    _ if now < story.certain_at(night, :ballots(race)) => "Too early to call"
    :called(:amber) => "{election.amber_name}, at {time}"
    :called(:cyan) => "{election.cyan_name}, at {time}"
    else => "Tied, at {time}"
  }

  proof story.a_race_stays_certain(night, :ballots(race), now)
  moment = story.called_by(night, :ballots(race), now) else return "Too early to call"
  match call(night.returns(race, now)) {
    :called(side) => "{election.candidate(side)}, at {clock(moment)}"
    else => "Tied, at {clock(moment)}"
  }
}
