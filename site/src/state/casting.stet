// Casts the ballots of the teacher's form, and asks first if anything would be lost.
import widgets/dialog
import ../rules/election { Election }
import ../rules/form { Form, Loss }
import ./darkroom
import ./playback

pub const discard_question = "Discard your changes?"

pub fn may_discard(form: Form) -> Bool {
  if not form.has_changes() { return true }
  await dialog.confirm(discard_question, accept: "Discard", decline: "Keep editing")
}

// Returns false, and changes nothing, if the teacher would rather keep editing.
pub fn cast(form: Form, election: Election) -> Bool {
  // This catches up with other tabs, so the election that's read next is the latest too.
  has_saved_work = darkroom.has_saved_work()

  // The form asks just once, so a yes also covers what's saved while the question is open.
  if form.loss(darkroom.election, has_saved_work) is some(loss) {
    if not await accepts(loss) { return false }
  }

  if form.is_started_over { darkroom.start_afresh(election) } else { darkroom.revise(election) }
  playback.rewind()
  true
}

fn accepts(loss: Loss) -> Bool {
  await dialog.confirm(
    "Replace the election of {darkroom.election.place}?",
    detail: warning_of(loss),
    accept: "Replace it",
    decline: "Keep editing",
  )
}

table warning_of(loss: Loss) -> Str {
  :unseen_election => "It was saved while this form was open, so the form doesn't have its changes."
  :saved_work      => "Its ballots, its counting order and any nights on the line will go."
}
