// An election is what the teacher invents: the candidates, the districts and every batch of
// ballots.
import json { Json }
import ./caller { Side }
import ./seats { Seats }

// More districts than this don't leave room for their labels on the map.
pub const max_districts = 12

// With a batch every quarter of an hour, this many keeps the count within one turn of the clock.
pub const max_batches = 72
pub const max_batches_per_district = max_batches / max_districts

pub const max_name_length = 24
pub const max_votes = 999_999

pub type Name = Text where not it.is_blank() and it.char_count() <= max_name_length
pub type Votes = Int where 0 <= it <= max_votes, "Enter a whole number from 0 to 999,999."

pub table Kind | label: Str {
  town         | "Town"
  country      | "Country"
  mail         | "Mail"
}

// `district` is a position in the election's list of districts.
pub data Batch { key id: Int, district: Size, kind: Kind, amber: Votes, cyan: Votes }

pub fn Batch.size(self) -> Int { @amber + @cyan }

pub fn Batch.votes(self, side: Side) -> Int {
  if side == :amber { @amber } else { @cyan }
}

pub fn Batch.lead(self, side: Side) -> Int { @votes(side) - @votes(side.rival()) }

pub data Election {
  place: Name,
  amber_name: Name,
  cyan_name: Name,
  map_seed: u16,
  districts: List<Name>,
  batches: List<Batch>,
  // Each district's seats, or none if the election is won by most ballots.
  seats: List<Seats>? = none,
} where fit_together(districts.size, batches) and (seats is none or seats?.size == districts.size)

pub Election is Json

fn fit_together(district_count: Int, batches: [Batch]) -> Bool {
  1 <= district_count <= max_districts
    and 1 <= batches.size <= max_batches
    and batches.all(batch => batch.district < district_count and batch.size() > 0)
    and batches.all(batch => batches.count(other => other.id == batch.id) == 1)
    and batches.all(batch => {
      batches.count(other => other.district == batch.district) <= max_batches_per_district
    })
}

pub fn Election.candidate(self, side: Side) -> Str {
  claim if side == :amber { result == @amber_name } else { result == @cyan_name }

  if side == :amber { @amber_name } else { @cyan_name }
}

// Each district is a race, and so is the whole election.
pub type Race = overall | district(Size)

pub fn Race.includes(self, batch: Batch) -> Bool {
  claim result == (self == :overall or self == :district(batch.district))

  match self {
    :overall => true
    :district(index) => batch.district == index
  }
}

// What a race is won by: its own ballots, or the seats of all the districts. Views ask this, and
// not the election's `seats`.
pub type Scoring = ballots(Race) | seats(List<Seats>)

pub fn Scoring.is_by_seats(self) -> Bool { self is :seats(_) }

pub fn Scoring.seats_of(self, district: Size) -> Seats? {
  if self is :seats(seats) { seats[district] } else { none }
}

pub fn Election.scoring(self, race: Race) -> Scoring {
  claim if race == :overall and @seats is some(seats) {
    result == :seats(seats)
  } else {
    result == :ballots(race)
  }

  match (race, @seats) {
    (:overall, some(seats)) => :seats(seats)
    else => :ballots(race)
  }
}

// So an order, which is a list of ids, can tell any two batches apart.
pub proof fn batch_ids_are_distinct(election: Election) {
  claim election.batches.all_distinct(batch => batch.id)
}
