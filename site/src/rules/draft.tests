import ./fixtures { small_election }
import ./invent { invent }
import ./sample { sample }

fn advice_after(change: fn(edit Draft)) -> Text? {
  var draft = Draft(small_election())
  change(edit draft)
  draft.advice()
}

test "a made-up election comes out of the form as it went in" (seed: u16) {
  expect Draft(invent(seed)).finish() == invent(seed)
}

test "each mistake gets its own advice" {
  expect advice_after(it => it.place = " ") == "The place needs a name, of up to 24 letters."
  expect advice_after(it => it.cyan_name = "ANN ") == "The candidates need different names."
  expect advice_after(it => it.districts.clear()) == "Add at least one district."
  expect advice_after(it => it.districts[1].name = "north") == "Two districts are named north."
  expect advice_after(it => it.districts[1].batches.clear()) == "South needs at least one batch."
  expect advice_after(it => it.add_batch(1, :town))
    == "A town batch in South needs a number for each candidate."

  empty = DraftBatch { id: 99, kind: :mail, amber: 0, cyan: 0 }
  expect advice_after(it => it.districts[0].batches.push(empty))
    == "A mail batch in North needs at least one ballot."
}

test "adding stops at the limits of an election" {
  var draft = blank(0)
  for _ in 0..20 { draft.add_district() }
  for turn in 0..200 { draft.add_batch(turn % 12, :mail) }
  expect draft.districts.map(district => district.batches.size) == List.filled(12, 6)
}

test "the fullest form is accepted" {
  var draft = Draft { ..blank(0), place: "x".repeat(24), amber_name: "Ann", cyan_name: "Cyd" }
  for _ in 0..11 { draft.add_district() }
  for turn in 0..36 { draft.add_batch(turn % 12, :mail) }
  for edit district in draft.districts {
    district.name = "Ward {district.id}"
    for edit batch in district.batches { batch = DraftBatch { ..batch, amber: 999_999, cyan: 0 } }
  }

  expect draft.finish().batches.sum(batch => batch.amber) == 71_999_928
}

test "a new batch never takes the id of one that was just removed" {
  var draft = Draft(small_election())
  draft.districts[1].batches.clear()
  for _ in 0..6 { draft.add_batch(1, :town) }
  expect draft.districts[1].batches.count(batch => batch.id > 5) == 6
}

expect Draft(sample).finish() == sample

test "two names are refused if they differ only in case, spaces or how an accent was typed" {
  (name, twin) =
    each(("East End", "East  End"), ("Zo\u{eb}", "Zoe\u{308}"), ("\u{c9}va B", "\u{e9}va\u{a0}b"))
  var draft = Draft(small_election())
  expect Draft { ..draft, amber_name: name, cyan_name: twin }.advice()
    == "The candidates need different names."

  draft.districts[0].name = twin
  draft.districts[1].name = name
  expect draft.advice() == "Two districts are named {name}."
}
