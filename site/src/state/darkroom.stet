// The work in the darkroom, which this browser keeps between visits.
import random
import storage
import extra/undo
import ../picture/atlas { Atlas }
import ../rules/challenges { challenges_for }
import ../rules/election { Election }
import ../rules/handout { Handout }
import ../rules/sample { first_work }
import ../rules/work { Loss, Print, Work }

pub var history = undo.History<Work>.new(max_steps: 200)

// Once another tab has saved, an undo here would erase what it did.
live saved = storage.slot("darkroom", first_work(), on.outside_change: @history.clear())
live seal = storage.slot("sealed", false)

pub live election = @saved.value.election
pub live scoring = @election.scoring(:overall)
pub live night = @saved.value.night(@saved.value.order)
pub live challenges = challenges_for(@election)
pub live prints = @saved.value.prints
pub live obstacle = @saved.value.obstacle()
pub live atlas = Atlas(@election)

// While the uncounted batches are sealed, the page shows only what the caller knows.
pub live is_sealed = @seal.value

pub fn put_on_seal() { @seal.set(true) }
pub fn lift_seal() { @seal.set(false) }

// A tab that the browser has frozen doesn't hear what other tabs save.
pub fn catch_up() {
  @seal.read_again()
  @saved.read_again()
}

task catch_up_on_waking {
  loop {
    await Window.wait_for(["visibilitychange", "pageshow"])
    catch_up()
  }
}

fn latest_work() -> Work {
  catch_up()
  @saved.value
}

fn change(make_change: fn(edit Work)) {
  var work = latest_work()
  @history.change(edit work, make_change)
  @saved.set(work)
}

pub fn step_back() {
  var work = latest_work()
  if @history.undo(edit work) { @saved.set(work) }
}

pub fn step_forward() {
  var work = latest_work()
  if @history.redo(edit work) { @saved.set(work) }
}

pub fn revise(revised: Election) { change(work => work.revise(revised)) }

pub fn start_afresh(fresh: Election) { change(work => work = Work { election: fresh }) }

pub fn has_saved_work() -> Bool {
  catch_up()
  @saved.found is not none
}

// A browser that has saved no work has none to lose.
pub fn loss_from(handout: Handout) -> Loss? {
  catch_up()
  (try @saved.found).loss(handout.election, handout.order)
}

pub fn open(handout: Handout) { change(work => work.open(handout.election, handout.order)) }

pub fn reorder(ids: [Int]) { change(work => work.order = copy ids) }

pub fn shuffle() {
  var ids = @night.ids(), rng = random.new(Random.below(1_000_000_000))
  rng.shuffle(edit ids)
  reorder(ids)
}

pub fn is_in_tray(print: Print) -> Bool { @saved.value.is_in_tray(print) }

// A print is first named after a challenge that it meets.
pub fn hang() {
  stunt = @challenges.first_where(challenge => challenge.is_met(@night))?.stunt
  title = stunt?.title else "Night {@prints.size + 1}"
  change(work => work.hang(title))
}

// A title is saved at every key, but only the first makes a step for Undo.
pub fn rename(id: u32, title: Str, is_first_key: Bool) {
  if is_first_key {
    change(work => work.rename(id, title))
  } else {
    var work = latest_work()
    work.rename(id, title)
    @saved.set(work)
  }
}

pub fn take_down(id: u32) { change(work => work.take_down(id)) }
