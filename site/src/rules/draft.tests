import ./fixtures {
  Few, Sketch, Weights, first_batches_from, five_districts, small_election, weighted_sample,
}
import ./invent { invent }
import ./night { Night }
import ./sample { sample }

fn advice_after(change: fn(edit Draft)) -> Text? {
  var draft = Draft(small_election())
  change(edit draft)
  draft.advice()
}

test "a made-up election comes out of the form as it went in" (seed: u16) {
  expect Draft(invent(seed)).finish() == invent(seed)
}

test "each mistake gets its own advice" {
  expect advice_after(it => it.place = " ") == "The place needs a name, of up to 24 letters."
  expect advice_after(it => it.cyan_name = "ANN ") == "The candidates need different names."
  expect advice_after(it => it.districts.clear()) == "Add at least one district."
  expect advice_after(it => it.districts[1].name = "north") == "Two districts are named north."
  expect advice_after(it => it.districts[1].batches.clear()) == "South needs at least one batch."
  expect advice_after(it => it.add_batch(1, :town))
    == "A town batch in South needs a number for each candidate."

  empty = DraftBatch { id: 99, kind: :mail, amber: 0, cyan: 0 }
  expect advice_after(it => it.districts[0].batches.push(empty))
    == "A mail batch in North needs at least one ballot."
}

test "adding stops at the limits of an election" {
  var draft = blank(0)
  for _ in 0..20 { draft.add_district() }
  for turn in 0..200 { draft.add_batch(turn % 12, :mail) }
  expect draft.districts.map(district => district.batches.size) == List.filled(12, 6)
}

test "the fullest form is accepted" {
  var draft = Draft { ..blank(0), place: "x".repeat(24), amber_name: "Ann", cyan_name: "Cyd" }
  for _ in 0..11 { draft.add_district() }
  for turn in 0..36 { draft.add_batch(turn % 12, :mail) }
  for edit district in draft.districts {
    district.name = "Ward {district.id}"
    for edit batch in district.batches { batch = DraftBatch { ..batch, amber: 999_999, cyan: 0 } }
  }

  expect draft.finish().batches.sum(batch => batch.amber) == 71_999_928
}

test "a new batch never takes the id of one that was just removed" {
  var draft = Draft(small_election())
  draft.districts[1].batches.clear()
  for _ in 0..6 { draft.add_batch(1, :town) }
  expect draft.districts[1].batches.count(batch => batch.id > 5) == 6
}

expect Draft(sample).finish() == sample

test "two names are refused if they differ only in case, spaces or how an accent was typed" {
  (name, twin) =
    each(("East End", "East  End"), ("Zo\u{eb}", "Zoe\u{308}"), ("\u{c9}va B", "\u{e9}va\u{a0}b"))
  var draft = Draft(small_election())
  expect Draft { ..draft, amber_name: name, cyan_name: twin }.advice()
    == "The candidates need different names."

  draft.districts[0].name = twin
  draft.districts[1].name = name
  expect draft.advice() == "Two districts are named {name}."
}

expect Draft(weighted_sample()).finish() == weighted_sample()

test "seats that are wrong are refused by their district's name, but only under Most seats" {
  var draft = Draft(small_election())
  draft.districts[1].seats = each("0", "100", "1.5", "two", "", " ", "-1", "1 2", "9".repeat(30))
  expect draft.finish() == small_election()
  draft.won_by = :seats
  expect draft.advice() == "South needs a whole number of seats, from 1 to 99."
}

test "seats stay with their district when another is removed, and a new district has one" {
  var draft = Draft(Election { ..small_election(), seats: [7, 9] })
  draft.districts[1].seats = " 99 "
  _ = draft.districts.remove(0)
  expect draft.finish().seats == some([Seats(99)])
  draft.add_district()
  expect draft.districts[1].seats == "1"
}

test "the seats that the form promises are those that every night ends with" (
  sketches: List<Sketch>,
  weights: Weights,
  ids: List<Int>,
) {
  // Each district starts with a level batch, so that none is empty.
  level = List.filled_by(5, at => Sketch { district: Few(at), kind: :town, amber: 1, cyan: 1 })
  batches = first_batches_from(level + sketches[..min(sketches.size, 5)], 10)
  draft = Draft(five_districts(batches, weights) else panic("it has batches"))
  cast = draft.finish()
  end = Night(cast.batches, ids).final_standing(cast.scoring(:overall))
  expect (draft.seats_for(Side.amber), draft.seats_for(Side.cyan), draft.seats_for(none))
    == (end.amber, end.cyan, end.nobody)
}
