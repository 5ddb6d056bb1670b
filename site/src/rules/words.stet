// How the page puts the count into words.
import ./caller { Returns, Standing, call, side_ahead }
import ./calls { Tag }
import ./election { Election, Race, Scoring }
import ./night { Night }
import ./story

const polls_close_at_minute = 20 * 60
const minutes_per_batch = 15

pub fn clock(moment: Size) -> Text {
  minute = (polls_close_at_minute + moment * minutes_per_batch) % (24 * 60)
  hour = minute / 60
  half = if hour < 12 { "am" } else { "pm" }
  "{(hour + 11) % 12 + 1}:{(minute % 60).zero_pad(2)} {half}"
}

// A number of seats is said to be that, and a number of ballots is left bare.
pub fn amount(scoring: Scoring, number: Int) -> Text {
  claim never panics
  claim result == match scoring {
    :ballots(_) => number.with_commas()
    :seats(_) if number == 1 => "1 seat"
    :seats(_) => "{number.with_commas()} seats"
  }

  if scoring.is_by_seats() { number.with_noun("seat") } else { number.with_commas() }
}

pub fn margin(election: Election, scoring: Scoring, amber_lead: Int) -> Text {
  require amber_lead > Int.min_value()
  claim never panics
  claim if amber_lead > 0 {
    result == "{election.amber_name} by {amount(scoring, amber_lead)}"
  }

  claim if amber_lead < 0 {
    result == "{election.cyan_name} by {amount(scoring, amber_lead.abs())}"
  }

  claim if amber_lead == 0 { result == "a tie" }

  side = side_ahead(amber_lead) else return "a tie"
  "{election.candidate(side)} by {amount(scoring, amber_lead.abs())}"
}

pub fn headline(election: Election, standing: Standing, count: Returns) -> Text {
  spec verdict = standing.verdict()
  claim result == match verdict {
    :called(:amber) => "{election.amber_name} wins"
    :called(:cyan) => "{election.cyan_name} wins"
    :tied => "It's a tie"
    :open if standing.amber > standing.cyan => "{election.amber_name} leads, for now"
    :open if standing.cyan > standing.amber => "{election.cyan_name} leads, for now"
    :open if count.amber == 0 and count.cyan == 0 => "Nothing counted yet"
    :open => "Level, for now"
  }

  match (standing.verdict(), standing.leader()) {
    (:called(side), _) => "{election.candidate(side)} wins"
    (:tied, _) => "It's a tie"
    (:open, some(side)) => "{election.candidate(side)} leads, for now"
    (:open, none) => if count.counted() == 0 { "Nothing counted yet" } else { "Level, for now" }
  }
}

// The comparison that the caller makes, in whatever wins the race.
pub fn reason(election: Election, scoring: Scoring, standing: Standing, count: Returns) -> Text {
  claim result == match scoring {
    :ballots(_) => reason_in_ballots(count)
    :seats(_) => reason_in_seats(election, standing, count)
  }

  if scoring.is_by_seats() { return reason_in_seats(election, standing, count) }
  reason_in_ballots(count)
}

pub fn reason_in_ballots(count: Returns) -> Text {
  spec gap = (max(count.amber, count.cyan) - min(count.amber, count.cyan)).with_commas()
  spec left = count.uncounted.with_commas()
  spec verdict = call(count)
  claim result == match verdict {
    _ if count.uncounted == 0 => "Every ballot is counted."
    :called(_) => "Called: a lead of {gap} exceeds {left} uncounted."
    else => "No call: a lead of {gap} doesn't exceed {left} uncounted."
  }

  lead = count.standing().lead(:amber).abs().with_commas()
  uncounted = count.uncounted.with_commas()
  if count.uncounted == 0 { return "Every ballot is counted." }
  if call(count) == :open {
    return "No call: a lead of {lead} doesn't exceed {uncounted} uncounted."
  }

  "Called: a lead of {lead} exceeds {uncounted} uncounted."
}

// The lead isn't compared with all the undecided seats, since some may be out of reach of the
// candidate who's behind.
pub fn reason_in_seats(election: Election, standing: Standing, count: Returns) -> Text {
  spec gap =
    (max(standing.amber, standing.cyan) - min(standing.amber, standing.cyan)).with_noun("seat")
  spec against_amber = "the {(standing.amber - standing.cyan - standing.lowest).with_commas()} that {election.cyan_name} could still win"
  spec against_cyan = "the {(standing.highest + standing.cyan - standing.amber).with_commas()} that {election.amber_name} could still win"
  claim if standing.lowest <= standing.amber - standing.cyan <= standing.highest {
    result == match standing.verdict() {
      _ if count.uncounted == 0 =>
        "Every ballot is counted. {result_in_seats(election, standing, count)}"
      :called(:amber) => "Called: a lead of {gap} exceeds {against_amber}."
      :called(:cyan) => "Called: a lead of {gap} exceeds {against_cyan}."
      :tied => "Tied: each candidate has {standing.cyan.with_noun("seat")}, and none is undecided."
      :open if standing.amber > standing.cyan =>
        "No call: a lead of {gap} doesn't exceed {against_amber}."
      :open if standing.cyan > standing.amber =>
        "No call: a lead of {gap} doesn't exceed {against_cyan}."
      :open => "No call: neither leads in seats, with {standing.undecided.with_commas()} undecided."
    }
  }

  if count.uncounted == 0 {
    return "Every ballot is counted. {result_in_seats(election, standing, count)}"
  }

  if standing.verdict() == :tied {
    return "Tied: each candidate has {standing.amber.with_noun("seat")}, and none is undecided."
  }

  side = standing.leader()
    else return "No call: neither leads in seats, with {standing.undecided.with_commas()} undecided."

  lead = standing.lead(side).with_noun("seat")
  worst = if side == :amber { standing.lowest } else { -standing.highest }
  in_reach = (standing.lead(side) - worst).with_commas()
  threat = "the {in_reach} that {election.candidate(side.rival())} could still win"
  if standing.verdict() == :open { return "No call: a lead of {lead} doesn't exceed {threat}." }
  "Called: a lead of {lead} exceeds {threat}."
}

fn result_in_seats(election: Election, standing: Standing, count: Returns) -> Text {
  spec most = max(standing.amber, standing.cyan).with_noun("seat")
  spec fewest = min(standing.amber, standing.cyan).with_commas()
  spec winner = if standing.amber > standing.cyan {
    election.amber_name
  } else {
    election.cyan_name
  }

  spec has_fewer = if standing.amber > standing.cyan {
    count.amber < count.cyan
  } else {
    count.cyan < count.amber
  }

  claim result
    == if standing.amber == standing.cyan {
      "Each candidate has {most}."
    } else if has_fewer {
      "{winner} won with fewer ballots, by {most} to {fewest}."
    } else {
      "{winner} won by {most} to {fewest}."
    }

  side = standing.leader() else return "Each candidate has {standing.amber.with_noun("seat")}."
  score = "{standing.won(side).with_noun("seat")} to {standing.won(side.rival()).with_commas()}"
  if count.standing().lead(side) < 0 {
    return "{election.candidate(side)} won with fewer ballots, by {score}."
  }

  "{election.candidate(side)} won by {score}."
}

// The two ends of the band.
pub fn possible(election: Election, scoring: Scoring, standing: Standing) -> Text {
  spec all_cyan = margin(election, scoring, standing.lowest)
  spec all_amber = margin(election, scoring, standing.highest)
  claim if standing.lowest == standing.highest {
    result == "Final result: {all_amber}"
  } else {
    result == "Still possible: from {all_cyan} to {all_amber}"
  }

  lowest = margin(election, scoring, standing.lowest)
  highest = margin(election, scoring, standing.highest)
  if standing.lowest == standing.highest { return "Final result: {lowest}" }
  "Still possible: from {lowest} to {highest}"
}

// What the caller's desk says of a race.
pub fn desk_call(election: Election, night: Night, race: Race, now: Size) -> Text {
  require now <= night.end()

  // Whatever the desk announces is how the race ends.
  spec time = clock(story.certain_at(night, :ballots(race)))
  claim result == match call(night.totals(race)) {
    _ if now < story.certain_at(night, :ballots(race)) => "Too early to call"
    :called(:amber) => "{election.amber_name}, at {time}"
    :called(:cyan) => "{election.cyan_name}, at {time}"
    else => "Tied, at {time}"
  }

  proof story.a_race_stays_certain(night, :ballots(race), now)
  moment = story.called_by(night, :ballots(race), now) else return "Too early to call"
  match call(night.returns(race, now)) {
    :called(side) => "{election.candidate(side)}, at {clock(moment)}"
    else => "Tied, at {clock(moment)}"
  }
}

pub fn tag_text(election: Election, tag: Tag) -> Text {
  claim result == match tag {
    :called(:amber) => "Called for {election.amber_name}"
    :called(:cyan) => "Called for {election.cyan_name}"
    :tied => "Tied"
    :certain => "Certain"
  }

  match tag {
    :called(side) => "Called for {election.candidate(side)}"
    :tied => "Tied"
    :certain => "Certain"
  }
}

// The time of the next call would tell something of how the sealed ballots were cast.
pub fn next_call_label(next: Size?, is_sealed: Bool) -> Text {
  claim result == match next {
    none => "No calls left"
    some(_) if is_sealed => "Next call"
    some(time) => "Next call, at {clock(time)}"
  }

  moment = next else return "No calls left"
  if is_sealed { "Next call" } else { "Next call, at {clock(moment)}" }
}
