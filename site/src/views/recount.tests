// The proofs stop where a view begins. These tests read a whole night off the page, and compare it
// with a plain recount that calls none of the rules.
import test_tabs { BrowserTab, css }
import ../rules/election { Batch, Election }
import ../rules/fixtures { small_election }
import ../rules/seats { Seats }
import ./visit {
  click_label, film, go_to, link_to, open_at, seat_tallies, stops, tagged, tallies, text_of,
}

with test_tabs

const times: List<Text> = [
  "8:00 pm", "8:15 pm", "8:30 pm", "8:45 pm", "9:00 pm", "9:15 pm", "9:30 pm",
]

const districts: List<Text> = ["North", "South", "Moor"]

// A batch's district, and its ballots for Ann and for Cyd.
type Sack = (Size, Int, Int)
data Count { ann: Int = 0, cyd: Int = 0, left: Int = 0 }

fn recount(sacks: [Sack], district: Size?, moment: Int) -> Count {
  var count = Count {}
  for at, (from, ann, cyd) in sacks {
    if district is not none and district != from { continue }
    if at < moment {
      count.ann += ann
      count.cyd += cyd
    } else {
      count.left += ann + cyd
    }
  }

  count
}

// The result, if every way to split the ballots that are left gives the same one.
fn Count.sure_result(self) -> Text? {
  results = List.filled_by(@left + 1, more => winner(@ann + more - (@cyd + @left - more)))
  if results.all(result => result == results[0]) { results[0] } else { none }
}

fn winner(lead: Int) -> Text {
  if lead > 0 { "Ann" } else if lead < 0 { "Cyd" } else { "Tied" }
}

fn margin(lead: Int) -> Text {
  if lead == 0 { "a tie" } else { "{winner(lead)} by {lead.abs()}" }
}

// Who was called, and when.
fn call_by(sacks: [Sack], district: Size?, now: Int) -> (Text, Text)? {
  for moment in 0..=now {
    if recount(sacks, district, moment).sure_result() is some(name) { return (name, times[moment]) }
  }

  none
}

fn expect_scoreboard(tab: BrowserTab, sacks: [Sack], district: Size?, now: Int) {
  Count { ann, cyd, left } = recount(sacks, district, now)
  expect tallies(tab) == "{ann} | {cyd} | {left}"
  expect text_of(tab, ".possible")
    == if left == 0 {
      "Final result: {margin(ann - cyd)}"
    } else {
      "Still possible: from {margin(ann - cyd - left)} to {margin(ann - cyd + left)}"
    }

  expect text_of(tab, ".headline, .scoreboard .certain") == match call_by(sacks, district, now) {
    some(("Tied", time)) => "It's a tie | Certain at {time}"
    some((name, time)) => "{name} wins | Certain at {time}"
    none if ann + cyd == 0 => "Nothing counted yet"
    none if ann == cyd => "Level, for now"
    none => "{winner(ann - cyd)} leads, for now"
  }
}

fn expect_desk_and_label(tab: BrowserTab, sacks: [Sack], district: Size, now: Int) {
  Count { ann, cyd, left } = recount(sacks, district, now)
  (name, made) = (districts[district], call_by(sacks, district, now))
  said = made.map(((who, time)) => "{who}, at {time}") else "Too early to call"
  row = "tbody tr:nth-child({district + 1})"
  expect text_of(tab, "{row} td")
    == "{name} | {ann} | {cyd} | {(ann - cyd).abs()} | {left} | {said}"
  for (candidate, color) in [("Ann", "amber"), ("Cyd", "cyan")] {
    has_won = said.starts_with(candidate)
    expect tab.texts(css(".label.{color}")).has(name) == has_won
    expect (tab.count(css("{row} .call.{color}")) == 1) == has_won
  }
}

// The link lists the batches backward, with ids that the form would never give.
fn open_night(sacks: [Sack], seats: List<Seats>? = none) -> BrowserTab {
  batches = List.filled_by(sacks.size, at => {
    (district, amber, cyan) = sacks[at]
    Batch { id: (at * 3 % 7 - 2) * 1_000_000_000_000, district, kind: :town, amber, cyan }
  })

  election = Election {
    ..small_election(),
    districts: ["North", "South", "Moor"],
    batches: batches.reversed(),
    seats,
  }

  open_at(link_to(election, batches.map(batch => batch.id)))
}

// A lead just equals what's left and ends in a tie, and Moor has no ballots at all.
const dead_heat: List<Sack> = [(0, 4, 0), (1, 1, 1), (0, 0, 2), (1, 0, 2)]

// Cyd takes two districts, and Ann the most ballots, after the lead has changed three times.
const split_decision: List<Sack> = [
  (1, 0, 2), (0, 3, 0), (2, 1, 3), (0, 9, 1), (1, 1, 0), (2, 1, 1),
]

// The first batch decides it, and a district is tied before the night is over.
const rout: List<Sack> = [(2, 0, 20), (0, 2, 1), (0, 1, 2), (1, 3, 0), (2, 5, 0)]

test "every moment of every race agrees with a plain recount" {
  set_time_limit(5m)
  sacks = each(dead_heat, split_decision, rout)
  tab = open_night(sacks)
  expect film(tab) == sacks.map(sack => "{sack.1}").join(" ")
  for now in 0..=sacks.size {
    if now > 0 { tab.click("Next batch") }
    expect_scoreboard(tab, sacks, none, now)
    for district, name in districts {
      click_label(tab, name)
      expect_scoreboard(tab, sacks, district, now)
      expect_desk_and_label(tab, sacks, (district + 1) % 3, now)
    }

    tab.click("Watch all districts")
  }
}

test "a print tells the whole election's story, whatever is being watched when it's hung" {
  set_time_limit(2m)
  (sacks, story) = each(
    (dead_heat, "Certain at 9:00 pm | 4 | 0 | 0 | 5 | 5"),
    (split_decision, "Certain at 9:00 pm | 8 | 2 | 3 | 15 | 7"),
    (rout, "Certain at 8:15 pm | 0 | 20 | 0 | 11 | 23"),
  )
  tab = open_night(sacks)
  click_label(tab, "North")
  tab.click("Hang on the line")
  tab.click("Reverse")
  expect text_of(tab, ".print .certain, .print dd") == story
}

// Ann's final margin in seats, for every way to split each district's uncounted ballots.
fn seat_margins(sacks: [Sack], seats: [Seats], moment: Int) -> List<Int> {
  var margins: List<Int> = [0]
  for district, prize in seats {
    Count { ann, cyd, left } = recount(sacks, district, moment)
    gains =
      List.filled_by(left + 1, more => prize * (ann + more - (cyd + left - more)).clamp(-1, 1))
    margins = margins.flat_map(so_far => gains.map(gain => so_far + gain))
  }

  margins.sorted()
}

// The seats of the districts that are sure of this result, or that aren't sure of any.
fn seats_in(sure: Text?, sacks: [Sack], seats: [Seats], moment: Int) -> Int {
  [0, 1, 2].sum(at => if recount(sacks, at, moment).sure_result() == sure { seats[at] } else { 0 })
}

fn seat_margin(lead: Int) -> Text {
  margin(lead) + (match lead.abs() {
    0 => ""
    1 => " seat"
    else => " seats"
  })
}

test "every moment of an election by seats agrees with a plain recount" {
  set_time_limit(5m)
  sacks = each(dead_heat, split_decision, rout)
  seats: List<Seats> = each([1, 1, 1], [4, 2, 1])
  tab = open_night(sacks, seats: seats)
  var certain: Text? = none
  for now in 0..=sacks.size {
    if now > 0 { tab.click("Next batch") }
    (ann, cyd) = (seats_in("Ann", sacks, seats, now), seats_in("Cyd", sacks, seats, now))
    (open, nobody) = (seats_in(none, sacks, seats, now), seats_in("Tied", sacks, seats, now))
    expect seat_tallies(tab)
      == "{ann} | {cyd} | {open}" + (if nobody > 0 { " | {nobody}" } else { "" })
    margins = seat_margins(sacks, seats, now)
    (least, most) = (seat_margin(margins[0]), seat_margin(margins[margins.size - 1]))
    expect text_of(tab, ".possible")
      == if least == most {
        "Final result: {most}"
      } else {
        "Still possible: from {least} to {most}"
      }

    result = winner(margins[0])
    if margins.all(lead => winner(lead) == result) { certain = certain else times[now] }
    expect text_of(tab, ".headline, .scoreboard .certain") == match certain {
      some(time) if result == "Tied" => "It's a tie | Certain at {time}"
      some(time) => "{result} wins | Certain at {time}"
      none if now == 0 => "Nothing counted yet"
      none if ann == cyd => "Level, for now"
      none => "{winner(ann - cyd)} leads, for now"
    }
  }
}

fn is_certain(sacks: [Sack], seats: List<Seats>?, moment: Int) -> Bool {
  prizes = seats else return recount(sacks, none, moment).sure_result() is not none
  margins = seat_margins(sacks, prizes, moment)
  margins.all(lead => winner(lead) == winner(margins[0]))
}

test "the tags, and Next call's stops for every race, agree with a plain recount" {
  set_time_limit(5m)
  sacks = each(dead_heat, split_decision, rout)
  seats: List<Seats>? = each(none, [4, 2, 1])
  var frames = List<Text>(), all_stops = List<Text>(), district_stops = List.filled(3, List<Text>())
  for at, (district, _, _) in sacks {
    var tags = List<Text>()
    time = times[at + 1]
    if call_by(sacks, district, sacks.size) is some((who, when)) and when == time {
      tags.push(if who == "Tied" { "Tied" } else { "Called for {who}" })
      district_stops[district].push(time)
    }

    if is_certain(sacks, seats, at + 1) and not is_certain(sacks, seats, at) {
      tags.push("Certain")
    }

    if tags.is_empty() { continue }
    frames.push("{time}, {districts[district]}, Town, {tags.join(", ")}")
    all_stops.push(time)
  }

  tab = open_night(sacks, seats: seats)
  expect tagged(tab) == frames and stops(tab) == all_stops
  for district, name in districts {
    go_to(tab, 0)
    click_label(tab, name)
    expect stops(tab) == district_stops[district]
  }

  expect tagged(tab) == frames
}
