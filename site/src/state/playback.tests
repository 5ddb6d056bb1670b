// With No peeking on, a change of election shows no counted batch until someone counts it afresh.
import random
import test_tabs { BrowserTab, css, role, wait }
import ../rules/election { Election }
import ../rules/fixtures { small_election }
import ../rules/sample { sample }
import ../rules/work { Work }
import ../views/visit {
  Hearing, halide_bay_town, link_to, open_editor, open_sample, open_small, recast, save_elsewhere,
  seal_elsewhere, tallies, text_of,
}

with test_tabs

fn count_of(tab: BrowserTab) -> Text { "{text_of(tab, ".clock")} | {tallies(tab)}" }

test "Redo doesn't bring back the count of a sealed election" {
  set_time_limit(2m)
  tab = open_sample()
  tab.click("No peeking")
  recast(tab, halide_bay_town, "1")
  tab.click("Skip to the end")
  tab.click("Undo")
  expect count_of(tab) == "8:00 pm | 0 | 0 | 56,064"
  tab.click("Redo")
  expect count_of(tab) == "8:00 pm | 0 | 0 | 53,647"
  expect text_of(tab, ".headline") == "Nothing counted yet"
  expect tab.count(css(".split.sealed")) == 24
}

test "without No peeking, Undo and Redo of an election keep the clock" {
  set_time_limit(2m)
  tab = open_sample()
  recast(tab, halide_bay_town, "1")
  tab.click("Skip to the end")
  tab.click("Undo")
  expect count_of(tab) == "2:00 am | 30,638 | 25,426 | 0"
  tab.click("Redo")
  expect count_of(tab) == "2:00 am | 28,221 | 25,426 | 0"
}

test "a sealed link to an election that a projector once counted doesn't show its result there" {
  set_time_limit(2m)
  projector = open_sample()
  projector.click("Skip to the end")
  desk = open_sample()
  open_editor(desk)
  desk.click("A surprise")
  desk.click("Cast these ballots")
  desk.click("No peeking")
  wait(100ms)
  expect text_of(projector, ".clock") == "8:00 pm"

  desk.visit(link_to(sample, [], is_sealed: true))
  always(
    () => not projector.has_text(css("body"), "30,638"),
    () => {
      desk.click("Open it")
      wait(1s)
    },
  )

  for tab in [projector, desk] {
    expect count_of(tab) == "8:00 pm | 0 | 0 | 56,064" and not tab.has_text(css("body"), "30,638")
  }
}

test "a count that's running doesn't run on into another sealed election" {
  set_time_limit(2m)
  tab = open_sample()
  tab.click("No peeking")
  recast(tab, halide_bay_town, "1")
  tab.click("Count")
  wait(2s)
  tab.click("Undo")
  wait(2s)
  expect count_of(tab) == "8:00 pm | 0 | 0 | 56,064"
  tab.click("Count")
  wait(1s)
  expect count_of(tab) == "8:15 pm | 512 | 1,894 | 53,658"
}

test "a reorder is no change of election" {
  set_time_limit(2m)
  tab = open_sample()
  tab.click("No peeking")
  always(
    () => text_of(tab, ".clock") == "11:00 pm",
    () => {
      tab.press_in("Move Latent Moor town", "space")
      tab.press("left")
      tab.press("space")
      tab.click("Undo")
    },
  )

  expect tab.is_enabled("Redo")
}

type Swap = undo | form | link | elsewhere(hearing: Hearing, is_hidden: Bool)

const swaps_but_undo: List<Swap> = [
  :form, :link, :elsewhere(:heard, false), :elsewhere(:heard, true),
  :elsewhere(:slept_through, true),
]

// Swaps between two elections, so every second change brings one back.
fn swap_election(tab: BrowserTab, swap: Swap, is_sealed_too: Bool) {
  place = if text_of(tab, ".race") == "Twoshire" { "Elsewhere" } else { "Twoshire" }
  election = Election { ..small_election(), place }
  match swap {
    :link => {
      tab.visit(link_to(election, [], is_sealed: is_sealed_too))
      tab.click("Open it")
    }
    :form => {
      if is_sealed_too and not tab.is_checked("No peeking") { tab.click("No peeking") }
      recast(tab, "Place", place)
    }
    :undo => {
      if is_sealed_too and not tab.is_checked("No peeking") { tab.click("No peeking") }
      tab.click(if tab.is_enabled("Redo") { "Redo" } else { "Undo" })
    }
    :elsewhere(hearing, is_hidden) => {
      if is_hidden { tab.hide() }
      if is_sealed_too { seal_elsewhere(tab, true, hearing: hearing) }
      save_elsewhere(tab, Work { election }, hearing: hearing)
      if is_hidden { tab.show() }
    }
  }

  expect text_of(tab, ".race") == place
}

test "a sealed change of election starts from nothing, whatever was counted or changed before" {
  set_time_limit(5m)
  var rng = random.new(each(1, 2, 3))
  tab = open_small()
  for _ in 0..20 {
    // The count is left alone, moved or set running, and the seal is left alone or lifted.
    match rng.below(4) {
      0 => visit.go_to(tab, 1 + rng.below(5))
      1 => tab.click(css(".transport .primary"))
      else => {}
    }

    if rng.below(4) == 0 { seal_elsewhere(tab, false) }

    has_history = tab.is_enabled("Undo") or tab.is_enabled("Redo")
    swap = if has_history and rng.below(2) == 0 {
      Swap.undo
    } else {
      swaps_but_undo[rng.below(swaps_but_undo.size)]
    }

    swap_election(tab, swap, rng.below(2) == 0)
    if tab.is_checked("No peeking") {
      always(() => count_of(tab) == "8:00 pm | 0 | 0 | 500", () => wait(1s))
    }
  }
}
