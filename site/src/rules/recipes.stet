// Counting orders that a real election office might use. None looks at how the ballots were cast.
import ./election { Batch, max_batches }
import ./night { Night }

pub table Recipe | label: Str {
  country_first  | "Country, town, then mail"
  towns_first    | "Town, country, then mail"
  mail_first     | "Mail, town, then country"
  smallest_first | "Smallest batches first"
  by_district    | "One district at a time"
}

pub fn Recipe.order(self, batches: [Batch]) -> List<Int> {
  ranked = batches.map(batch => (@rank(batch), batch.size(), batch.id))
  ranked.sorted_by(((rank, size, _)) => (rank, size)).map(((_, _, id)) => id)
}

fn Recipe.rank(self, batch: Batch) -> Int {
  match (self, batch.kind) {
    (:by_district, _) => batch.district
    (:country_first, :country) | (:towns_first, :town) | (:mail_first, :mail) => 0
    (:country_first, :town) | (:towns_first, :country) | (:mail_first, :town) => 1
    else => 2
  }
}

// Whether a recipe's name lets one batch be counted before another. Where the name doesn't choose
// between them, the smaller goes first.
spec fn Recipe.allows(self, first: Batch, second: Batch) -> Bool {
  is_no_larger = first.amber + first.cyan <= second.amber + second.cyan
  match self {
    :smallest_first => is_no_larger
    :by_district if first.district == second.district => is_no_larger
    :by_district => first.district < second.district
    _ if first.kind == second.kind => is_no_larger
    :country_first => first.kind == :country or second.kind == :mail
    :towns_first => first.kind == :town or second.kind == :mail
    :mail_first => first.kind == :mail or second.kind == :country
  }
}

pub proof fn each_recipe_keeps_its_promise(recipe: Recipe, cast: [Batch]) {
  require cast.size <= max_batches and cast.all_distinct(batch => batch.id)

  spec counted = Night(cast, recipe.order(cast)).order
  claim every later in 0..counted.size {
    every earlier in 0..later { recipe.allows(counted[earlier], counted[later]) }
  }
}

// Sort works while the batches are sealed, so the order that it gives mustn't be a clue.
pub proof fn no_recipe_peeks(recipe: Recipe, one: [Batch], other: [Batch]) {
  require one.size == other.size
  require every at, batch in one {
    batch == Batch { ..other[at], amber: batch.amber, cyan: batch.cyan }
      and batch.size() == other[at].size()
  }

  claim recipe.order(one) == recipe.order(other)
}
