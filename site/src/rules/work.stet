import json { Json }
import ./election { Election }
import ./night { Night, its_ids_bring_a_night_back, may_precede }

pub const max_prints = 12

// A version of the night that hangs on the line.
pub data Print { key id: u32, title: Text, order: List<Int> }

// All that someone has made in the darkroom. An order holds only ids, so there's one copy of the
// ballots, which every night is counted from.
pub data Work { election: Election, order: List<Int> = [], prints: List<Print> = [] }
  where prints.size <= max_prints

pub Work is Json

pub fn Work.night(self, order: [Int]) -> Night {
  claim result.cast == @election.batches
  claim result.order == Night(@election.batches, order).order

  Night(@election.batches, order)
}

// Whether `after` counts the batches that it shares with `before` in the same order, and any new
// ones last.
pub spec fn keeps_order(before: Night, after: Night) -> Bool {
  every later in 0..after.order.size {
    every earlier in 0..later {
      may_precede(after.order[earlier], after.order[later], after.cast, before.ids())
    }
  }
}

// Every order keeps the batches that it still can, and counts the new ones last.
pub fn Work.revise(edit self, election: Election) {
  spec before = old self
  claim @election == election
  claim keeps_order(before.night(before.order), @night(@order))
  claim @prints.size == before.prints.size
  claim every at, was in before.prints {
    @prints[at].id == was.id
      and @prints[at].title == was.title
      and keeps_order(before.night(was.order), @night(@prints[at].order))
  }

  @order = carry_over(@night(@order), election)
  for edit print in @prints {
    print.order = carry_over(Night(@election.batches, print.order), election)
  }

  @election = election
}

// A night's order, for a revised election.
fn carry_over(night: Night, revised: Election) -> List<Int> {
  claim keeps_order(night, Night(revised.batches, result))

  // A removed batch's id may be used again later, and mustn't find its old place waiting.
  claim is_permutation(result, revised.batches.map(batch => batch.id))

  carried = Night(revised.batches, night.ids())
  proof its_ids_bring_a_night_back(carried)
  carried.ids()
}

pub fn Work.is_in_tray(self, print: Print) -> Bool {
  claim result == (@night(print.order).order == @night(@order).order)

  @night(print.order) == @night(@order)
}

pub type Obstacle = already_hung | line_is_full

// What stops the night in the tray from being hung, if anything does.
pub fn Work.obstacle(self) -> Obstacle? {
  if @prints.any(print => @is_in_tray(print)) { return Obstacle.already_hung }
  if @prints.size >= max_prints { return Obstacle.line_is_full }
  none
}

pub fn Work.hang(edit self, title: Str) {
  spec before = old self
  spec is_new = not before.prints.any(print => before.is_in_tray(print))
  claim identical(@election, before.election) and @order == before.order
  claim if is_new and before.prints.size < max_prints {
    @prints.last() is some(hung)
      and @prints == before.prints + [hung]
      and hung.title == title
      and before.is_in_tray(hung)
      and every print in before.prints { print.id != hung.id }
  } else {
    @prints == before.prints
  }

  if @obstacle() is not none { return }

  proof its_ids_bring_a_night_back(@night(@order))
  var id: u32 = 1
  while @prints.any(print => print.id == id) { id += 1 }
  @prints.push(Print { id, title, order: @night(@order).ids() })
}

pub fn Work.rename(edit self, id: u32, title: Str) {
  claim identical(@election, old @election) and @order == old @order
  claim @prints
    == (old @prints).map(print => if print.id == id { Print { ..print, title } } else { print })

  for edit print in @prints {
    if print.id == id { print.title = title }
  }
}

pub fn Work.take_down(edit self, id: u32) {
  claim identical(@election, old @election) and @order == old @order
  claim @prints == (old @prints).filter(print => print.id != id)

  @prints.retain(print => print.id != id)
}

// Another night of the same election leaves the line alone, so a teacher can collect a class's.
pub fn Work.open(edit self, election: Election, order: [Int]) {
  claim @election == election and @order == order
  claim if election == old @election { @prints == old @prints } else { @prints.is_empty() }

  if election != @election { self = Work { election } }
  @order = copy order
}

pub type Loss = election | order

// What would be lost by opening this night, if anything would.
pub fn Work.loss(self, election: Election, order: [Int]) -> Loss? {
  spec mine = @night(@order).order
  spec is_hung = any print in @prints { @night(print.order).order == mine }
  claim (result == Loss.election) == (election != @election)
  claim if result == Loss.order { @night(order).order != mine and not is_hung }

  if election != @election { return Loss.election }
  if @night(order) == @night(@order) or @prints.any(print => @is_in_tray(print)) { return none }
  Loss.order
}

// Whether this night is in the tray or on the line.
spec fn Work.holds(self, night: Night) -> Bool {
  @night(@order) == night or any print in @prints { @night(print.order) == night }
}

pub proof fn no_night_is_lost_unasked(work: Work, election: Election, order: [Int], night: Night) {
  require work.loss(election, order) is none and work.holds(night)
  claim after_opening(work, election, order).holds(night)
}

spec fn after_opening(work: Work, election: Election, order: [Int]) -> Work {
  var opened = work
  opened.open(election, order)
  opened
}
