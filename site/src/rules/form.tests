import ./fixtures { small_election }
import ./sample { sample }

test "a form has changes only once it differs from what it opened or started over with" {
  var form = Form(small_election())
  expect not form.has_changes()
  form.draft.place = "Room 9"
  expect form.has_changes()
  form.start_over(Draft(sample))
  expect not form.has_changes() and form.submit() == sample
}

test "advice waits for a try at casting, and again after starting over" {
  var form = Form(small_election())
  form.draft.districts.clear()
  expect form.advice() is none
  expect form.submit() is none
  expect form.advice() == "Add at least one district."
  form.start_over(Draft { map_seed: 0 })
  expect form.advice() is none
}

test "an election that the form hasn't seen is at stake, and so is saved work once it starts over" {
  var form = Form(small_election())
  expect form.loss(small_election(), true) is none
  expect form.loss(sample, true) == Loss.unseen_election

  form.start_over(Draft(sample))
  expect form.loss(small_election(), false) is none
  expect form.loss(small_election(), true) == Loss.saved_work
  expect form.loss(sample, true) == Loss.unseen_election
}
