// A draft is an election as it stands in the teacher's form, where anything may be half filled in.
import unicode
import ./caller { Side, side_ahead }
import ./election {
  Batch, Election, Kind, Name, Votes, max_batches_per_district, max_districts, max_name_length,
}
import ./seats { Seats, max_seats }

pub table WonBy | label: Str {
  ballots       | "Most ballots"
  seats         | "Most seats"
}

pub data DraftBatch { key id: Int, kind: Kind, amber: Votes? = none, cyan: Votes? = none }

pub data DraftDistrict {
  key id: Int,
  name: Text = "",
  // This is kept as typed, so that the form can refuse it with advice that names the district.
  seats: Text = "1",
  batches: List<DraftBatch> = [],
}

pub data Draft {
  place: Text = "",
  amber_name: Text = "",
  cyan_name: Text = "",
  won_by: WonBy = :ballots,
  map_seed: u16,
  districts: List<DraftDistrict> = [],
  // A new batch mustn't take the id of a removed one, or it would take its place in the order too.
  used_ids: List<Int> = [],
}

// Why a draft isn't an election yet, in words for the teacher.
pub data Unfinished { advice: Text }

pub fn Draft.new(election: Election) -> Draft {
  var draft = Draft {
    place: election.place,
    amber_name: election.amber_name,
    cyan_name: election.cyan_name,
    map_seed: election.map_seed,
    used_ids: election.batches.map(batch => batch.id),
  }

  for name in election.districts {
    id = draft.fresh_id()
    draft.districts.push(DraftDistrict { id, name })
  }

  if election.seats is some(seats) {
    draft.won_by = :seats
    for at, number in seats { draft.districts[at].seats = "{number}" }
  }

  for batch in election.batches.sorted_by(it => Int(it.kind)) {
    Batch { id, district, kind, amber, cyan } = batch
    draft.districts[district].batches.push(DraftBatch { id, kind, amber, cyan })
  }

  draft
}

pub fn blank(map_seed: u16) -> Draft {
  var draft = Draft { map_seed }
  draft.add_district()
  draft
}

fn Draft.fresh_id(edit self) -> Int {
  claim not (old @used_ids).has(result)
  claim identical(self, Draft { ..old self, used_ids: @used_ids })
  claim @used_ids == old @used_ids + [result]

  var id = 1
  while @used_ids.has(id) { id += 1 }
  @used_ids.push(id)
  id
}

pub fn Draft.has_room(self) -> Bool { @districts.size < max_districts }

pub fn DraftDistrict.has_room(self) -> Bool { @batches.size < max_batches_per_district }

// A new district starts with an empty batch of each kind.
pub fn Draft.add_district(edit self) {
  if not @has_room() { return }

  id = @fresh_id()
  @districts.push(DraftDistrict { id })
  for kind in Kind.all { @add_batch(@districts.size - 1, kind) }
}

pub fn Draft.add_batch(edit self, district: Size, kind: Kind) {
  if not @districts[district].has_room() { return }

  id = @fresh_id()
  @districts[district].batches.push(DraftBatch { id, kind })
}

spec fn typed_total(rows: [DraftDistrict], side: Side) -> Int {
  rows.sum(row => row.batches.sum(typed => typed.votes(side)))
}

// The side's ballots in the fields that are filled in.
pub fn Draft.votes(self, side: Side) -> Int {
  claim result == typed_total(@districts, side)

  @districts.sum(district => district.batches.sum(batch => batch.votes(side)))
}

fn DraftBatch.votes(self, side: Side) -> Int {
  (if side == :amber { @amber } else { @cyan }) else 0
}

pub fn DraftDistrict.valid_seats(self) -> Seats? {
  Seats.of(try unicode.trim(@seats).parse_digits(10))
}

// The seats that will end with this side, or with nobody, going by the fields that are filled in.
pub fn Draft.seats_for(self, winner: Side?) -> Int {
  @districts.filter(row => row.winner() == winner).filter_map(row => row.valid_seats()).sum()
}

fn DraftDistrict.winner(self) -> Side? {
  side_ahead(@batches.sum(batch => batch.votes(:amber) - batch.votes(:cyan)))
}

spec fn is_cast(typed: DraftBatch, district: Int, batches: [Batch]) -> Bool {
  any batch in batches {
    (batch.id, batch.district, batch.kind) == (typed.id, district, typed.kind)
      and typed.amber == batch.amber
      and typed.cyan == batch.cyan
  }
}

pub fn Draft.finish(self) -> Election {
  claim if succeeds {
    every at, row in @districts {
      every typed in row.batches { is_cast(typed, at, result.batches) }
    }
  }

  // The totals that the form promises are those of the ballots that it casts.
  claim if succeeds {
    result.batches.sum(batch => batch.amber) == typed_total(@districts, :amber)
  }

  claim if succeeds {
    result.batches.sum(batch => batch.cyan) == typed_total(@districts, :cyan)
  }

  // Ballots name their candidate and district only by position, so the names have to stay put.
  claim if succeeds {
    result.amber_name == unicode.trim(@amber_name)
      and result.cyan_name == unicode.trim(@cyan_name)
      and result.districts.size == @districts.size
      and every at, row in @districts { result.districts[at] == unicode.trim(row.name) }
  }

  // The election is won as the form says, and each district has the seats that were typed for it.
  claim if succeeds { (result.seats is none) == (@won_by == :ballots) }
  claim if succeeds and result.seats is some(cast) {
    every at, row in @districts { unicode.trim(row.seats).parse_digits(10) == cast[at] }
  }

  place = name_for("The place", @place)
  amber_name = name_for("The orange candidate", @amber_name)
  cyan_name = name_for("The blue candidate", @cyan_name)
  if are_alike(amber_name, cyan_name) {
    fail Unfinished { advice: "The candidates need different names." }
  }

  if @districts.is_empty() { fail Unfinished { advice: "Add at least one district." } }

  var districts = List<Name>(), batches = List<Batch>()
  for index, district in @districts {
    // Every batch of the districts so far has been cast as typed.
    invariant every at in 0..index {
      every typed in @districts[at].batches { is_cast(typed, at, batches) }
    }

    invariant batches.sum(batch => batch.amber) == typed_total(@districts[..index], :amber)
    invariant batches.sum(batch => batch.cyan) == typed_total(@districts[..index], :cyan)

    name = name_for("District {index + 1}", district.name)
    if districts.any(other => are_alike(name, other)) {
      fail Unfinished { advice: "Two districts are named {name}." }
    }

    if district.batches.is_empty() {
      fail Unfinished { advice: "{name} needs at least one batch." }
    }

    batches.append(district.batches.map(batch => batch.finish(index, name)))
    districts.push(name)
  }

  seats = if @won_by == :seats { some(@districts.map(row => row.finish_seats())) } else { none }

  // This makes a form that was saved untouched give the very same election.
  batches.sort_by(batch => batch.id)
  Election { place, amber_name, cyan_name, map_seed: @map_seed, districts, batches, seats }
}

pub fn Draft.advice(self) -> Text? {
  _ = @finish() catch problem { return problem.advice }
  none
}

fn DraftDistrict.finish_seats(self) -> Seats {
  claim if succeeds { unicode.trim(@seats).parse_digits(10) == result }

  @valid_seats() else fail Unfinished {
    advice: "{unicode.trim(@name)} needs a whole number of seats, from 1 to {max_seats}.",
  }
}

fn DraftBatch.finish(self, district: Size, district_name: Str) -> Batch {
  claim if succeeds { @amber == result.amber and @cyan == result.cyan }
  claim if succeeds {
    result.id == @id and result.kind == @kind and result.district == district
  }

  which = "A {@kind.name} batch in {district_name}"
  (some(amber), some(cyan)) = (@amber, @cyan)
    else fail Unfinished { advice: "{which} needs a number for each candidate." }
  if amber + cyan == 0 {
    fail Unfinished { advice: "{which} needs at least one ballot." }
  }

  Batch { id: @id, district, kind: @kind, amber, cyan }
}

fn name_for(what: Str, typed: Str) -> Name {
  Name.of(unicode.trim(typed))
    else fail Unfinished { advice: "{what} needs a name, of up to {max_name_length} letters." }
}

fn are_alike(name: Str, other: Str) -> Bool { as_read(name) == as_read(other) }

// A page shows a run of spaces as one.
fn as_read(name: Str) -> Text { unicode.name_key(unicode.words(name).join(" ")) }
