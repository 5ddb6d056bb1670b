// No peeking seals the uncounted batches, so that the class knows only what the caller knows.
import widgets/dialog
import ./darkroom
import ./playback

pub live has_secrets = darkroom.is_sealed and not playback.is_over

// A sealed count goes back to 8:00 pm, paused, when the page opens and at every change of election,
// whatever made the change. This task is that rule. It runs before the page is drawn, and forgets
// the old count, which would otherwise show again if its election came back.
//
// `Bookmark.moment_in` backs it up, by showing nothing of a sealed election that the bookmark
// wasn't left in. That covers the two things that the task can't see:
// - A handler that finds the change by `darkroom.catch_up`, and reads the moment before the task
//   has had its turn, as `may_show_ballots` does.
// - A seal that another tab puts on after the change.
task start_each_sealed_election_over {
  restart on darkroom.election

  if darkroom.is_sealed { playback.go_to(0) }
}

pub fn set_sealed(wanted: Bool) {
  // The switch never moves the count. But a bookmark from another election or order gives one
  // moment with the seal and another without it, so it's brought up to date first.
  playback.mark_this_moment()
  if wanted { darkroom.put_on_seal() } else { darkroom.lift_seal() }
}

pub fn may_show_ballots() -> Bool {
  darkroom.catch_up()
  if not @has_secrets { return true }
  await dialog.confirm(
    "Show the sealed ballots?",
    detail: "The form lists every ballot, and how the night will end.",
    accept: "Show them",
    decline: "Keep them sealed",
  )
}
