import ./election { Batch }
import ./fixtures { small_election }

fn line_of(work: Work) -> List<Text> {
  work.prints.map(
    print => "{print.id} {print.title}: {work.night(print.order).ids().map(id => "{id}").join(" ")}"
  )
}

test "hanging, renaming and taking down each touch one print" {
  var work = Work { election: small_election() }
  for first in [3, 5, 3, 4] {
    work.order = [first]
    work.hang("From {first}")
  }

  work.take_down(1)
  work.order = [2]
  work.hang("From 2")
  work.rename(3, "Ours")
  expect line_of(work) == ["2 From 5: 5 1 2 3 4", "3 Ours: 4 1 2 3 5", "1 From 2: 2 1 3 4 5"]
}

fn new_batch(id: Int) -> Batch { Batch { id, district: 0, kind: :town, amber: 1, cyan: 2 } }

test "a new batch goes last on a print that lists only some of its batches" {
  print = Print { id: 1, title: "Short", order: [9, 5] }
  var work = Work { election: small_election(), order: [9, 5], prints: [print] }
  work.revise(Election { ..small_election(), batches: [new_batch(9)] + small_election().batches })
  expect work.night(work.order).ids() == [5, 1, 2, 3, 4, 9]
  expect line_of(work) == ["1 Short: 5 1 2 3 4 9"]
}

test "a batch that reuses a removed one's id doesn't take its place" {
  var work = Work { election: small_election(), order: [5, 4, 3, 2, 1] }
  work.hang("Backward")
  rest: List<Batch> = copy small_election().batches[..4]
  work.revise(Election { ..small_election(), batches: rest })
  work.revise(Election { ..small_election(), batches: rest + [new_batch(5)] })
  expect work.night(work.order).ids() == [4, 3, 2, 1, 5]
  expect line_of(work) == ["1 Backward: 4 3 2 1 5"]
}

test "a change of rule or of seats keeps every order, and a link that has it is another election" {
  by_seats = Election { ..small_election(), seats: [1, 1] }
  (before, after) = each(
    (small_election(), by_seats),
    (by_seats, small_election()),
    (by_seats, Election { ..by_seats, seats: [1, 2] }),
  )
  var work = Work { election: before, order: [5, 4, 3, 2, 1] }
  work.hang("Backward")
  expect work.loss(after, work.order) == Loss.election
  work.revise(after)
  expect work.election == after and work.night(work.order).ids() == [5, 4, 3, 2, 1]
  expect line_of(work) == ["1 Backward: 5 4 3 2 1"]
}
