// Finds the orders that make an election by seats certain soonest and latest. No sort can, since a
// district of many seats may take many batches to decide. But the call depends only on which
// batches are in, and is a sum over the districts, so the best start of each length is built up a
// district at a time.
import ./caller { Side, Standing }
import ./election { Batch }
import ./night { Night }
import ./seats { District, Seats, add_up }

pub table Pace | sign: Int {
  soonest      | 1
  latest       | -1
}

// Some batches to count first, and how far they go toward making the result certain.
data Start { batches: List<Batch>, progress: Int }

pub fn Pace.order(self, night: Night, seats: List<Seats>) -> List<Batch> {
  winner = night.final_standing(:seats(seats)).leader()

  // Each start is the best of those with as many batches as its position in the list.
  var best: List<Start> = [Start { batches: [], progress: 0 }]
  for district, prize in seats {
    batches = night.cast.filter(batch => batch.district == district)
    best = @combine(best, @starts_in(batches, prize, winner))
  }

  chosen = match self {
    :soonest => best.first_where(start => not start.leaves_doubt(night, seats))
    :latest => best.last_where(start => start.leaves_doubt(night, seats))
  }

  (chosen else panic("a night begins in doubt, and ends certain")).night(night).order
}

// The best start of each length within one district.
fn Pace.starts_in(self, batches: [Batch], seats: Seats, winner: Side?) -> List<Start> {
  // Only the winner's own ballots make a district safer. A tie waits for each district's winner.
  side = winner else Night(batches, []).totals(:overall).standing().leader() else Side.amber
  night = Night(batches.sorted_by(batch => -@sign * batch.votes(side)), [])
  List.filled_by(night.end() + 1, moment => {
    standing = add_up([District { seats, returns: night.returns(:overall, moment) }])
    Start { batches: copy night.order[..moment], progress: progress(standing, winner) }
  })
}

// A win is certain once these add up to more than 0, and a tie once they reach it.
fn progress(standing: Standing, winner: Side?) -> Int {
  match winner {
    some(:amber) => standing.lowest
    some(:cyan) => -standing.highest
    none => -standing.undecided
  }
}

// The best start of each length that joins one from each list.
fn Pace.combine(self, ones: [Start], others: [Start]) -> List<Start> {
  var best = List<Start>()
  for one in ones {
    for other in others {
      joined = Start {
        batches: one.batches + other.batches,
        progress: one.progress + other.progress,
      }

      length = joined.batches.size
      if length == best.size {
        best.push(joined)
      } else if @sign * joined.progress > @sign * best[length].progress {
        best[length] = joined
      }
    }
  }

  best
}

fn Start.night(self, of: Night) -> Night { Night(of.cast, @batches.map(batch => batch.id)) }

fn Start.leaves_doubt(self, night: Night, seats: List<Seats>) -> Bool {
  @night(night).standing(:seats(seats), @batches.size).verdict() == :open
}
