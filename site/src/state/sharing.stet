// A link holds a whole election, so a class can share one with no server.
import browser
import router
import widgets/dialog
import widgets/toasts
import ../rules/handout { Handout, read_handout }
import ../rules/work { Loss }
import ./darkroom
import ./playback

pub action copy_link() {
  skip if running

  handout = Handout {
    election: darkroom.election,
    order: darkroom.night.ids(),
    is_sealed: darkroom.is_sealed,
  }

  if await Clipboard.write("{window.origin}{page_path()}#{handout.code()}") {
    toasts.show("Link copied. It opens this election in this counting order.", kind: :success)
  } else {
    toasts.show("This browser wouldn't copy the link.", kind: :error)
  }
}

fn page_path() -> Text { router.url.cut('#').0 }

task follow_link {
  run while not router.fragment().is_empty()
  restart on router.fragment()

  if read_handout(router.fragment()) is some(handout) {
    await open(handout)
  } else {
    toasts.show("That link is damaged, so nothing was opened.", kind: :error)
  }

  // Otherwise a reload would open the link again, over whatever has been done since.
  if Href.on_this_site(page_path()) is some(path) { router.replace(path) }
}

fn open(handout: Handout) {
  // Another tab may put more at stake while a question is open, and a yes doesn't cover that.
  var accepted: Loss? = none
  while darkroom.loss_from(handout) is some(loss) and loss != accepted {
    if not await accepts(loss, handout.election.place) { return }
    accepted = loss
  }

  if handout.is_sealed { darkroom.put_on_seal() }
  put_in_tray(handout)
  playback.rewind()
}

fn put_in_tray(handout: Handout) {
  // Other tabs draw each save as it comes, so a seal has to be saved before its election.
  if handout.is_sealed and not darkroom.is_sealed { panic("a sealed election has no seal yet") }

  darkroom.open(handout)
}

fn accepts(loss: Loss, place: Str) -> Bool {
  (question, detail) = match loss {
    :election => (
      "Open the election of {place}?",
      "It will replace the election that's here, and the nights on the line.",
    )
    :order => (
      "Open this link's counting order?",
      "It will replace the order that's here, which isn't on the line.",
    )
  }

  await dialog.confirm(question, detail: detail, accept: "Open it", decline: "Keep mine")
}
