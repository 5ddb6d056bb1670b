// A night is one order in which to count an election's batches. A moment of the night is the number
// of batches that have been counted by then.
//
// The code comes first, then the promises that README.md makes about it, and last the steps that
// only other proofs use.
import ./caller { Returns, Standing, can_become }
import ./election { Batch, Race, Scoring, max_batches, max_votes }
import ./seats { District, Seats, add_up, counting_only_settles_seats, the_lead_is_inside_the_band }

pub type Night { pub readonly cast: List<Batch>, pub readonly order: List<Batch> }
  // Every batch that was cast is counted exactly once.
  claim is_permutation(@order, @cast)
  claim @order.size <= max_batches

// Whether someone who chose these `ids` would expect one batch to be counted before the other.
pub spec fn may_precede(one: Batch, other: Batch, cast: [Batch], ids: [Int]) -> Bool {
  match (ids.find(one.id), ids.find(other.id)) {
    (some(first), some(second)) => first <= second
    (some(_), none) => true
    (none, some(_)) => false
    (none, none) => appears_before(cast, one, other)
  }
}

// Counts the batches in the order of their `ids`, and then any that aren't listed. The ids only
// rank the batches, so even a list that's stale or made up can't add or lose a ballot.
pub fn Night.new(cast: [Batch], ids: [Int]) -> Night {
  require cast.size <= max_batches
  claim result.cast == cast
  claim every later in 0..result.order.size {
    every earlier in 0..later {
      may_precede(result.order[earlier], result.order[later], cast, ids)
    }
  }

  Night { cast: copy cast, order: cast.sorted_by(batch => ids.find(batch.id) else ids.size) }
}

pub fn Night.ids(self) -> List<Int> {
  claim result.size == @order.size and every at, batch in @order { result[at] == batch.id }

  @order.map(batch => batch.id)
}

// The moment when the last batch has been counted.
pub fn Night.end(self) -> Size { @order.size }

// What the caller is told about a race at this moment.
pub fn Night.returns(self, race: Race, moment: Size) -> Returns {
  require moment <= @order.size
  claim never panics

  proof sum_bounds(@order[..moment], batch => amber_in(race, batch), 0, max_votes)
  proof sum_bounds(@order[..moment], batch => cyan_in(race, batch), 0, max_votes)
  proof sum_bounds(@order[moment..], batch => ballots_in(race, batch), 0, 2 * max_votes)
  Returns {
    amber: @order[..moment].sum(batch => amber_in(race, batch)),
    cyan: @order[..moment].sum(batch => cyan_in(race, batch)),
    uncounted: @order[moment..].sum(batch => ballots_in(race, batch)),
  }
}

pub fn Night.totals(self, race: Race) -> Returns { @returns(race, @end()) }

pub fn Night.districts(self, seats: [Seats], moment: Size) -> List<District> {
  require moment <= @order.size
  claim result.size == seats.size
  claim every at, district in result {
    district.seats == seats[at] and district.returns == @returns(:district(at), moment)
  }

  List.filled_by(seats.size, at => {
    District { seats: seats[at], returns: @returns(:district(at), moment) }
  })
}

pub fn Night.standing(self, scoring: Scoring, moment: Size) -> Standing {
  require moment <= @order.size
  claim if scoring is :ballots(race) { result == @returns(race, moment).standing() }
  claim if scoring is :seats(seats) { result == add_up(@districts(seats, moment)) }

  match scoring {
    :ballots(race) => @returns(race, moment).standing()
    :seats(seats) => add_up(@districts(seats, moment))
  }
}

pub fn Night.final_standing(self, scoring: Scoring) -> Standing { @standing(scoring, @end()) }

fn amber_in(race: Race, batch: Batch) -> Int {
  if race.includes(batch) { batch.amber } else { 0 }
}

fn cyan_in(race: Race, batch: Batch) -> Int {
  if race.includes(batch) { batch.cyan } else { 0 }
}

fn ballots_in(race: Race, batch: Batch) -> Int {
  if race.includes(batch) { batch.size() } else { 0 }
}

// Promise: every counting order ends with the same totals

pub proof fn the_totals_are_the_ballots_cast(night: Night, race: Race) {
  claim night.totals(race).amber
    == night.cast.sum(batch => if race.includes(batch) { batch.amber } else { 0 })
  claim night.totals(race).cyan
    == night.cast.sum(batch => if race.includes(batch) { batch.cyan } else { 0 })
  claim night.totals(race).uncounted == 0
}

pub proof fn every_order_ends_with_the_same_totals(one: Night, other: Night, race: Race) {
  require one.cast == other.cast
  claim one.totals(race) == other.totals(race)
}

pub proof fn every_order_ends_with_the_same_seats(one: Night, other: Night, seats: List<Seats>) {
  require one.cast == other.cast
  claim one.final_standing(:seats(seats)) == other.final_standing(:seats(seats))
  claim one.final_standing(:seats(seats)).undecided == 0
}

pub proof fn no_seat_is_ever_lost_or_added(night: Night, seats: List<Seats>, moment: Size) {
  require moment <= night.end()
  claim night.standing(:seats(seats), moment).total() == seats.sum()
}

// Promise: a call is never reversed

pub proof fn a_call_is_never_reversed(night: Night, scoring: Scoring, now: Size, later: Size) {
  require now <= later <= night.end()
  require night.standing(scoring, now).verdict() != :open
  claim night.standing(scoring, later).verdict() == night.standing(scoring, now).verdict()

  counting_narrows_the_band(night, scoring, now, later)
}

// Promise: the caller never sees how uncounted ballots were cast

// Whether two nights have counted the same batches by this moment, and those that are still to come
// have the same districts and sizes, however their ballots were cast.
pub spec fn look_alike(one: Night, other: Night, moment: Size) -> Bool {
  moment <= one.order.size
    and one.order.size == other.order.size
    and one.order[..moment] == other.order[..moment]
    and every at in moment..one.order.size {
      one.order[at].district == other.order[at].district
        and one.order[at].size() == other.order[at].size()
    }
}

// If two nights differ only in how their uncounted ballots were cast, the caller is told the same.
pub proof fn uncounted_ballots_are_secret(one: Night, other: Night, race: Race, moment: Size) {
  require look_alike(one, other, moment)
  claim one.returns(race, moment) == other.returns(race, moment)
}

pub proof fn the_standing_is_no_spoiler(one: Night, other: Night, scoring: Scoring, moment: Size) {
  require look_alike(one, other, moment)
  claim one.standing(scoring, moment) == other.standing(scoring, moment)

  match scoring {
    :ballots(race) => uncounted_ballots_are_secret(one, other, race, moment)
    :seats(seats) => {
      prove every at in 0..seats.size {
        one.returns(:district(at), moment) == other.returns(:district(at), moment)
      }
    }
  }
}

// Promise: batches are counted in the order that was chosen

// A student who lists every batch once gets just that order.
pub proof fn batches_are_counted_as_chosen(cast: [Batch], chosen: [Batch]) {
  require cast.size <= max_batches and cast.all_distinct(batch => batch.id)
  require is_permutation(chosen, cast)
  claim Night(cast, chosen.map(batch => batch.id)).order == chosen
}

// Only a night's ids are saved, hung or sent in a link, and they bring back the same night.
pub proof fn its_ids_bring_a_night_back(night: Night) {
  require night.cast.all_distinct(batch => batch.id)
  claim Night(night.cast, night.ids()) == night

  batches_are_counted_as_chosen(night.cast, night.order)
}

pub proof fn each_moment_counts_the_next_batch(night: Night, race: Race, moment: Size) {
  require moment < night.order.size

  spec batch = night.order[moment]
  spec now = night.returns(race, moment)
  spec next = night.returns(race, moment + 1)
  claim if race.includes(batch) {
    next.amber == now.amber + batch.amber and next.cyan == now.cyan + batch.cyan
  } else {
    next == now
  }
}

// Steps toward other proofs, which promise users nothing of their own

// This is for `counting_narrows_the_band`.
pub proof fn counting_only_moves_ballots(night: Night, race: Race, now: Size, later: Size) {
  require now <= later <= night.end()
  claim can_become(night.returns(race, now), night.returns(race, later))

  if now < later { counting_only_moves_ballots(night, race, now, later - 1) }
}

// This is for `a_call_is_never_reversed` and `story.the_bands_close_on_the_result`.
pub proof fn counting_narrows_the_band(night: Night, scoring: Scoring, now: Size, later: Size) {
  require now <= later <= night.end()

  spec wide = night.standing(scoring, now)
  spec narrow = night.standing(scoring, later)
  claim wide.lowest <= narrow.lowest <= narrow.lead(:amber) <= narrow.highest <= wide.highest

  match scoring {
    :ballots(race) => counting_only_moves_ballots(night, race, now, later)
    :seats(seats) => {
      prove every at in 0..seats.size {
        can_become(night.returns(:district(at), now), night.returns(:district(at), later))
      }

      counting_only_settles_seats(night.districts(seats, now), night.districts(seats, later))
      the_lead_is_inside_the_band(night.districts(seats, later))
    }
  }
}

// This is for `story.biggest_lead`.
pub proof fn nothing_is_won_before_the_count(night: Night, scoring: Scoring) {
  claim night.standing(scoring, 0).amber == 0 and night.standing(scoring, 0).cyan == 0

  if scoring is :seats(seats) {
    prove every district in night.districts(seats, 0) { district.returns.counted() == 0 }
  }
}
