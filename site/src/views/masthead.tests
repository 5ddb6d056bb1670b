import test_tabs { BrowserTab, TestColor, css, role }
import ../rules/election { Batch, Election }
import ../rules/fixtures { small_election }
import ../rules/work { Print, Work }
import ./visit {
  color_in, each_source, go_to, invent_button, open_editor, open_sample, open_small, open_with,
  seal_elsewhere, tallies, text_of,
}

with test_tabs

// The page's words, and the chart's colors where the dotted line of the small election passes.
fn all_that_shows(tab: BrowserTab) -> (Text, List<TestColor>) {
  colors =
    List.filled_by(12, step => color_in(tab, ".scoreboard canvas", 0.8 + F64(step) * 0.002, 0.458))
  (tab.screen(), colors)
}

test "with no peeking, two elections with different winners look the same so far" {
  set_time_limit(2m)
  var batches = copy small_election().batches
  batches[2] = Batch { ..batches[2], amber: 0, cyan: 200 }
  var open = List<(Text, List<TestColor>)>(), sealed = List<(Text, List<TestColor>)>()
  for election in [small_election(), Election { ..small_election(), batches }] {
    tab = open_with(Work { election, prints: [Print { id: 1, title: "Hung", order: [3] }] })
    open.push(all_that_shows(tab))
    tab.click("No peeking")
    sealed.push(all_that_shows(tab))
    tab.click("No peeking")
    tab.close()
  }

  expect open[0].0 != open[1].0 and open[0].1 != open[1].1
  expect sealed[0] == sealed[1]
}

test "the seal outlasts a reload, and lifts as the batches are counted" {
  tab = open_small()
  tab.click("No peeking")
  tab.reload()
  expect text_of(tab, ".headline") == "Nothing counted yet"
  go_to(tab, 2)
  expect text_of(tab, ".frame:not(.counted) .votes") == "200 sealed | 80 sealed | 20 sealed"
  expect not tab.is_visible("On the line")
  tab.click("Skip to the end")
  expect tab.is_visible("On the line")
}

const question = "Show the sealed ballots?"

test "the teacher's form asks before it shows sealed ballots" {
  set_time_limit(2m)
  tab = open_sample()
  tab.click("No peeking")
  open_editor(tab)
  expect tab.is_visible(question) and not tab.has_text(css("body"), "30,638")
  tab.click("Keep them sealed")
  expect tab.count(css(".editor")) == 0 and tallies(tab) == "9,938 | 15,875 | 30,251"

  open_editor(tab)
  tab.click("Show them")
  expect text_of(tab, ".totals") == "Every night will end 30,638 to 25,426"
  expect tab.has_text(css("body"), "30,638")
  tab.click("Cancel")
  expect tab.is_checked("No peeking") and text_of(tab, ".clock") == "11:00 pm"
  expect tab.count(css(".split.sealed")) == 12

  tab.click("Skip to the end")
  open_editor(tab)
  expect not tab.is_visible(question) and tab.count(css(".editor")) == 1
}

test "the form opens unasked just when no batch is sealed, at any moment and however it was sealed" {
  set_time_limit(5m)
  sealed_by = if each(true, false) { some(each_source()) } else { none }
  tab = open_small()
  for moment in 0..=5 {
    seal_elsewhere(tab, false)
    go_to(tab, moment)
    count = tallies(tab)
    match sealed_by {
      none => {}
      some(:this_tab) => tab.click("No peeking")
      some(:other_tab(hearing)) => seal_elsewhere(tab, true, hearing: hearing)
    }

    open_editor(tab)
    if sealed_by is not none and moment < 5 {
      expect tab.is_visible(question) and tab.count(css(".editor")) == 0
      tab.press("escape")
      expect not tab.is_visible(question) and tab.count(css(".editor")) == 0
      open_editor(tab)
      tab.click("Show them")
    }

    expect text_of(tab, ".totals") == "Every night will end 270 to 230"
    tab.click("Cancel")
    expect tab.is_focused(invent_button)
    expect tallies(tab) == count and tab.is_checked("No peeking") == (sealed_by is not none)
  }
}
