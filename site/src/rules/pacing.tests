import ./fixtures {
  Sketch, Weights, batches_from, first_batches_from, one_seat_each, seats_from, weighted_sample,
}
import ./story { certain_at }

fn moments(batches: [Batch], seats: List<Seats>) -> List<Int> {
  Pace.all.map(pace => {
    order = pace.order(Night(batches, []), seats)
    expect order.sorted_by(batch => batch.id) == batches
    Int(certain_at(Night(order, []), :seats(seats)))
  })
}

test "the sample can be certain after 13 batches, or after 6 when Indigo's districts weigh more" {
  (election, expected) = each((one_seat_each(), [13, 24]), (weighted_sample(), [6, 24]))
  expect moments(election.batches, election.seats else panic("it has seats")) == expected
}

// Tries every set of batches that could be in, with sums of its own.
fn moments_by_search(batches: [Batch], seats: [Seats]) -> List<Int> {
  var soonest = batches.size, latest = 0
  for chosen in 0..2.pow(batches.size) {
    var leads = List.filled(seats.size, 0), left = List.filled(seats.size, 0), count = 0
    for at, batch in batches {
      if chosen / 2.pow(at) % 2 == 1 {
        leads[batch.district] += batch.amber - batch.cyan
        count += 1
      } else {
        left[batch.district] += batch.amber + batch.cyan
      }
    }

    ends = [-1, 1].map(way => {
      margins =
        List.filled_by(seats.size, at => seats[at] * (leads[at] + way * left[at]).clamp(-1, 1))
      margins.sum().clamp(-1, 1)
    })

    if ends[0] == ends[1] { soonest = min(soonest, count) } else { latest = max(latest, count + 1) }
  }

  [soonest, latest]
}

test "no order is certain sooner or later" (sketches: List<Sketch>, weights: Weights) {
  (batches, seats) = (first_batches_from(sketches, 9), seats_from(weights))
  if batches.is_empty() { return }

  expect moments(batches, seats) == moments_by_search(batches, seats)
}

test "no order of a tie is certain sooner or later" (sketches: List<Sketch>) {
  // Each district has a mirror image, so the seats end level.
  half = batches_from(sketches[..min(sketches.size, 4)]).map(batch => {
    Batch { ..batch, district: batch.district % 2, amber: batch.amber + 1 }
  })

  if half.is_empty() { return }

  batches = half + half.map(batch => {
    Batch {
      ..batch,
      id: batch.id + 4,
      district: batch.district + 2,
      amber: batch.cyan,
      cyan: batch.amber,
    }
  })

  seats: List<Seats> = [3, 1, 3, 1]
  expect Night(batches, []).final_standing(:seats(seats)).verdict() == :tied
  expect moments(batches, seats) == moments_by_search(batches, seats)
}
