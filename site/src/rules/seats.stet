// The caller's sums for an election that's won by seats. Like the caller, this file is only told
// each district's returns, so it has no way to look inside a batch.
import ./caller { Returns, Side, Standing, Verdict, call, can_become, side_ahead }

pub const max_seats = 99

pub type Seats = Int where 1 <= it <= max_seats

pub data District { seats: Seats, returns: Returns }

spec fn seats_where_lead_exceeds_uncounted(districts: [District], side: Side) -> Int {
  districts.sum(district => {
    Returns { amber, cyan, uncounted } = district.returns
    lead = if side == :amber { amber - cyan } else { cyan - amber }
    if lead > uncounted { district.seats } else { 0 }
  })
}

// A way to cast the uncounted ballots says how many of each district's go to amber.
spec fn is_casting(districts: [District], to_amber: [Int]) -> Bool {
  to_amber.size == districts.size
    and every at, district in districts { 0 <= to_amber[at] <= district.returns.uncounted }
}

spec fn sweep(districts: [District], side: Side) -> [Int] {
  districts.map(district => if side == :amber { Int(district.returns.uncounted) } else { 0 })
}

// Amber's final margin in seats, if the uncounted ballots were cast in this way.
spec fn margin_if(districts: [District], to_amber: [Int]) -> Int {
  require to_amber.size == districts.size

  range_list(0, districts.size).sum(at => {
    District { seats, returns } = districts[at]
    amber = returns.amber + to_amber[at]
    cyan = returns.cyan + returns.uncounted - to_amber[at]
    if amber == cyan { 0 } else if amber > cyan { seats } else { -seats }
  })
}

spec fn result_if(districts: [District], to_amber: [Int]) -> Verdict {
  require to_amber.size == districts.size

  margin = margin_if(districts, to_amber)
  if margin == 0 { :tied } else if margin > 0 { :called(:amber) } else { :called(:cyan) }
}

pub fn add_up(districts: [District]) -> Standing {
  claim result.amber == seats_where_lead_exceeds_uncounted(districts, :amber)
  claim result.cyan == seats_where_lead_exceeds_uncounted(districts, :cyan)
  claim result.nobody == districts.sum(district => {
    Returns { amber, cyan, uncounted } = district.returns
    if amber == cyan and uncounted == 0 { district.seats } else { 0 }
  })

  // Each seat is in just one place.
  claim result.amber + result.cyan + result.undecided + result.nobody
    == districts.sum(district => district.seats)

  // The band's ends give every uncounted ballot to one side, and then to the other.
  claim result.lowest == margin_if(districts, sweep(districts, :cyan))
  claim result.highest == margin_if(districts, sweep(districts, :amber))

  Standing {
    amber: districts.sum(district => district.seats_if(:called(:amber))),
    cyan: districts.sum(district => district.seats_if(:called(:cyan))),
    undecided: districts.sum(district => district.seats_if(:open)),
    nobody: districts.sum(district => district.seats_if(:tied)),
    lowest: districts.sum(district => district.margin(district.returns.standing().lowest)),
    highest: districts.sum(district => district.margin(district.returns.standing().highest)),
  }
}

fn District.seats_if(self, verdict: Verdict) -> Int {
  if call(@returns) == verdict { @seats } else { 0 }
}

// What the district adds to amber's margin in seats, if it ends with this margin in ballots.
fn District.margin(self, in_ballots: Int) -> Int {
  match side_ahead(in_ballots) {
    some(:amber) => @seats
    some(:cyan) => -@seats
    none => 0
  }
}

pub proof fn no_casting_can_change_a_call(districts: [District], to_amber: [Int]) {
  require is_casting(districts, to_amber)

  spec standing = add_up(districts)
  claim standing.lowest <= margin_if(districts, to_amber) <= standing.highest
  claim standing.verdict() == :open or standing.verdict() == result_if(districts, to_amber)
}

// A call is never held back: while there's none, two castings would give different results.
pub proof fn an_open_election_could_go_two_ways(districts: [District]) {
  require add_up(districts).verdict() == :open

  spec one = sweep(districts, :amber)
  spec other = sweep(districts, :cyan)
  claim is_casting(districts, one) and is_casting(districts, other)
  claim result_if(districts, one) != result_if(districts, other)
}

// The band only narrows, and a seat that has been won is never taken back.
pub proof fn counting_only_settles_seats(now: [District], later: [District]) {
  require now.size == later.size
  require every at, district in now {
    district.seats == later[at].seats and can_become(district.returns, later[at].returns)
  }

  claim add_up(now).lowest <= add_up(later).lowest and add_up(later).highest <= add_up(now).highest
  claim add_up(now).amber <= add_up(later).amber and add_up(now).cyan <= add_up(later).cyan
}

// The lead in seats won lies inside the band, whose ends meet just when no seat is undecided.
pub proof fn the_lead_is_inside_the_band(districts: [District]) {
  spec standing = add_up(districts)
  claim standing.lowest <= standing.lead(:amber) <= standing.highest
  claim (standing.lowest == standing.highest) == (standing.undecided == 0)

  if districts.size > 0 { the_lead_is_inside_the_band(districts[..districts.size - 1]) }
}
