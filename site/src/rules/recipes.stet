// Counting orders that a real election office might use. None looks at how the ballots were cast.
import ./election { Batch }

pub table Recipe | label: Str {
  country_first  | "Country, town, then mail"
  towns_first    | "Town, country, then mail"
  mail_first     | "Mail, town, then country"
  smallest_first | "Smallest batches first"
  by_district    | "One district at a time"
}

pub fn Recipe.order(self, batches: [Batch]) -> List<Int> {
  batches.sorted_by(batch => (@rank(batch), batch.size())).map(batch => batch.id)
}

fn Recipe.rank(self, batch: Batch) -> Int {
  match (self, batch.kind) {
    (:by_district, _) => batch.district
    (:country_first, :country) | (:towns_first, :town) | (:mail_first, :mail) => 0
    (:country_first, :town) | (:towns_first, :country) | (:mail_first, :town) => 1
    else => 2
  }
}
