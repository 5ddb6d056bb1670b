// The work in the darkroom, which this browser keeps between visits.
import random
import storage
import extra/undo
import ../picture/atlas { Atlas }
import ../rules/challenges { challenges_for }
import ../rules/sample { sample }
import ../rules/work { Work }

pub var history = undo.History<Work>.new(max_steps: 200)

// Once another tab has saved, an undo here would erase what it did.
live saved =
  storage.slot("darkroom", Work { election: sample }, on.outside_change: @history.clear())

pub live election = @saved.value.election
pub live night = @saved.value.night(@saved.value.order)
pub live challenges = challenges_for(@election)
pub live atlas = Atlas(@election)

fn change(make_change: fn(edit Work)) {
  var work = copy @saved.value
  @history.change(edit work, make_change)
  @saved.set(work)
}

pub fn step_back() {
  var work = copy @saved.value
  if @history.undo(edit work) { @saved.set(work) }
}

pub fn step_forward() {
  var work = copy @saved.value
  if @history.redo(edit work) { @saved.set(work) }
}

pub fn reorder(ids: [Int]) { change(work => work.order = copy ids) }

pub fn shuffle() {
  var ids = @night.ids(), rng = random.new(Random.below(1_000_000_000))
  rng.shuffle(edit ids)
  reorder(ids)
}
