import ./election { max_districts }
import ./fixtures { Sketch, batches_from }

// Where a batch's group comes, going only by the words on the menu.
fn turn_of(batch: Batch, label: Str) -> Int {
  match label {
    "Smallest batches first" => 0
    "One district at a time" => batch.district
    else => label.lower_ascii().bytes.find_bytes(batch.kind.name) else panic("a kind isn't named")
  }
}

test "each Sort gives the order that its label reads" (sketches: List<Sketch>, spread: u8) {
  cast = batches_from(sketches).map(batch => {
    Batch { ..batch, district: (batch.district + batch.id * spread) % max_districts }
  })

  for recipe in Recipe.all {
    expected = cast.sorted_by(batch => (turn_of(batch, recipe.label), batch.amber + batch.cyan))
    expect recipe.order(cast) == expected.map(batch => batch.id)
  }
}
