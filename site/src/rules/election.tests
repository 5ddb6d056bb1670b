import json
import ./fixtures { small_election }

test "an election that doesn't hold together can't be read" {
  text = json.encode(small_election())
  expect json.try_decode<Election>(text) == small_election()

  (good, bad) = each(
    (`"district":1`, `"district":2`),
    (`"id":2`, `"id":1`),
    (`"amber":70`, `"amber":-70`),
    (`"amber":70`, `"amber":70.5`),
    (`"amber":10,"cyan":10}`, `"amber":0,"cyan":0}`),
    (`"Ann"`, `" "`),
  )
  expect json.try_decode<Election>(text.replace(good, bad)) is none
}
