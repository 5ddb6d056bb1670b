// How the page puts the count into words.
import ./caller { Returns, call }
import ./election { Election }

const polls_close_at_minute = 20 * 60
const minutes_per_batch = 15

pub fn clock(moment: Size) -> Text {
  minute = (polls_close_at_minute + moment * minutes_per_batch) % (24 * 60)
  hour = minute / 60
  half = if hour < 12 { "am" } else { "pm" }
  "{(hour + 11) % 12 + 1}:{(minute % 60).zero_pad(2)} {half}"
}

pub fn margin(election: Election, amber_lead: Int) -> Text {
  if amber_lead == 0 { return "a tie" }
  leader = election.candidate(if amber_lead > 0 { :amber } else { :cyan })
  "{leader} by {amber_lead.abs().with_commas()}"
}

pub fn headline(election: Election, returns: Returns) -> Text {
  match (call(returns), returns.leader()) {
    (:called(side), _) => "{election.candidate(side)} wins"
    (:tied, _) => "It's a tie"
    (:open, some(side)) => "{election.candidate(side)} leads, for now"
    (:open, none) => if returns.counted() == 0 { "Nothing counted yet" } else { "Level, for now" }
  }
}

// The comparison that the caller makes.
pub fn reason(returns: Returns) -> Text {
  lead = returns.lead(:amber).abs().with_commas()
  uncounted = returns.uncounted.with_commas()
  if returns.uncounted == 0 { return "Every ballot is counted." }
  if call(returns) == :open {
    return "No call: a lead of {lead} doesn't exceed {uncounted} uncounted."
  }

  "Called: a lead of {lead} exceeds {uncounted} uncounted."
}

// The two ends of the band.
pub fn possible(election: Election, returns: Returns) -> Text {
  band = returns.band(:amber)
  lowest = margin(election, 2 * band.least - returns.total())
  highest = margin(election, 2 * band.most - returns.total())
  if returns.uncounted == 0 { return "Final result: {lowest}" }
  "Still possible: from {lowest} to {highest}"
}
