import json
import ./fixtures { small_election }

test "an election that doesn't hold together can't be read" {
  text = json.encode(small_election())
  expect json.try_decode<Election>(text) == small_election()

  (good, bad) = each(
    (`"district":1`, `"district":2`),
    (`"id":2`, `"id":1`),
    (`"amber":70`, `"amber":-70`),
    (`"amber":70`, `"amber":70.5`),
    (`"amber":10,"cyan":10}`, `"amber":0,"cyan":0}`),
    (`"Ann"`, `" "`),
  )
  expect json.try_decode<Election>(text.replace(good, bad)) is none
}

test "an election by seats is read only if each district has from 1 to 99" {
  election = Election { ..small_election(), seats: [1, 99] }
  text = json.encode(election)
  expect json.try_decode<Election>(text) == election

  bad = each("[]", "[1]", "[1,99,1]", "[0,99]", "[1,100]", "[1.5,99]", `["two",99]`)
  expect json.try_decode<Election>(text.replace("[1,99]", bad)) is none
}
