import ./fixtures { small_election }

fn line_of(work: Work) -> List<Text> {
  work.prints.map(
    print => "{print.id} {print.title}: {work.night(print.order).ids().map(id => "{id}").join(" ")}"
  )
}

test "hanging, renaming and taking down each touch one print" {
  var work = Work { election: small_election() }
  for first in [3, 5, 3, 4] {
    work.order = [first]
    work.hang("From {first}")
  }

  work.take_down(1)
  work.order = [2]
  work.hang("From 2")
  work.rename(3, "Ours")
  expect line_of(work) == ["2 From 5: 5 1 2 3 4", "3 Ours: 4 1 2 3 5", "1 From 2: 2 1 3 4 5"]
}
