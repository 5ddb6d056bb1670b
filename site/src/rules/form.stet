// The teacher's form while it's open: its draft, where that came from, and what casting it would
// put at stake.
import ./draft { Draft }
import ./election { Election }

pub type Form {
  pub draft: Draft,
  untouched: Draft,
  opened_on: Election,
  // A form that was started over, from a blank form, a surprise or the sample, casts a new
  // election. Any other revises the one that it was opened on.
  pub readonly is_started_over: Bool = false,
  has_tried_casting: Bool = false,
}

pub fn Form.new(election: Election) -> Form {
  claim result.opened_on == election and not result.is_started_over

  draft = Draft(election)
  Form { draft, untouched: draft, opened_on: election }
}

pub fn Form.start_over(edit self, fresh: Draft) {
  claim @is_started_over and @opened_on == old @opened_on and @draft == fresh

  self = Form { draft: fresh, untouched: fresh, opened_on: @opened_on, is_started_over: true }
}

pub fn Form.has_changes(self) -> Bool { @draft != @untouched }

// The election to cast, unless the draft is unfinished.
pub fn Form.submit(edit self) -> Election? {
  @has_tried_casting = true
  @draft.finish() catch _ { return none }
}

// The form holds back its advice until the teacher has tried to cast it.
pub fn Form.advice(self) -> Text? {
  if @has_tried_casting { @draft.advice() } else { none }
}

pub type Loss = unseen_election | saved_work

// What would be lost by casting this form over the current election, if anything would. `Work.loss`
// says the same of a link.
pub fn Form.loss(self, current: Election, has_saved_work: Bool) -> Loss? {
  claim (result == Loss.unseen_election) == (current != @opened_on)

  // It goes ahead unasked just when it revises the election that it saw, or nothing has been saved.
  claim (result is none) == (current == @opened_on and (not @is_started_over or not has_saved_work))

  if current != @opened_on { return Loss.unseen_election }
  if @is_started_over and has_saved_work { return Loss.saved_work }
  none
}
