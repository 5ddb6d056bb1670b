import json { Json }
import ./election { Election }
import ./night { Night }

// All that someone has made in the darkroom. An order holds only ids, so there's one copy of the
// ballots, which every night is counted from.
pub data Work { election: Election, order: List<Int> = [] }

pub Work is Json

pub fn Work.night(self, order: [Int]) -> Night {
  claim result.cast == @election.batches

  Night(@election.batches, order)
}
