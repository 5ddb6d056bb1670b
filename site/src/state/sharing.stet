// A link holds a whole election, so a class can share one with no server.
import browser
import router
import widgets/dialog
import widgets/toasts
import ../rules/handout { Handout, read_handout }
import ./darkroom
import ./playback

pub action copy_link() {
  skip if running

  handout = Handout {
    election: darkroom.election,
    order: darkroom.night.ids(),
    is_sealed: darkroom.is_sealed,
  }

  if await Clipboard.write("{window.origin}{page_path()}#{handout.code()}") {
    toasts.show("Link copied. It opens this election in this counting order.", kind: :success)
  } else {
    toasts.show("This browser wouldn't copy the link.", kind: :error)
  }
}

fn page_path() -> Text { router.url.cut('#').0 }

task follow_link {
  run while not router.fragment().is_empty()
  restart on router.fragment()

  if read_handout(router.fragment()) is some(handout) {
    await open(handout)
  } else {
    toasts.show("That link is damaged, so nothing was opened.", kind: :error)
  }

  // Otherwise a reload would open the link again, over whatever has been done since.
  if Href.on_this_site(page_path()) is some(path) { router.replace(path) }
}

fn open(handout: Handout) {
  darkroom.catch_up()
  replaces_work = darkroom.has_saved_work and handout.election != darkroom.election
  if replaces_work and not await agrees_to_open(handout.election.place) { return }

  if handout.is_sealed { darkroom.put_on_seal() }
  put_in_tray(handout)
  playback.rewind()
}

fn put_in_tray(handout: Handout) {
  // Other tabs draw each save as it comes, so a seal has to be saved before its election.
  if handout.is_sealed and not darkroom.is_sealed { panic("a sealed election has no seal yet") }

  // Another night of the same election leaves the line alone, so a teacher can collect a class's.
  if handout.election == darkroom.election {
    darkroom.reorder(handout.order)
  } else {
    darkroom.start_afresh(handout.election, handout.order)
  }
}

fn agrees_to_open(place: Str) -> Bool {
  detail = "It will replace the election that's here, and the nights on the line."
  await dialog.confirm(
    "Open the election of {place}?",
    detail: detail,
    accept: "Open it",
    decline: "Keep mine",
  )
}
