// The caller's sums for an election that's won by seats. Like the caller, this file is only told
// each district's returns, so it has no way to look inside a batch.
import ./caller { Returns, Standing, Verdict, call }

pub const max_seats = 99

pub type Seats = Int where 1 <= it <= max_seats

pub data District { seats: Seats, returns: Returns }

pub fn add_up(districts: [District]) -> Standing {
  // Each seat is in just one place.
  claim result.amber + result.cyan + result.undecided + result.nobody
    == districts.sum(district => district.seats)

  Standing {
    amber: districts.sum(district => district.seats_if(:called(:amber))),
    cyan: districts.sum(district => district.seats_if(:called(:cyan))),
    undecided: districts.sum(district => district.seats_if(:open)),
    nobody: districts.sum(district => district.seats_if(:tied)),
    lowest: districts.sum(district => district.margin(district.returns.standing().lowest)),
    highest: districts.sum(district => district.margin(district.returns.standing().highest)),
  }
}

fn District.seats_if(self, verdict: Verdict) -> Int {
  if call(@returns) == verdict { @seats } else { 0 }
}

// What the district adds to amber's margin in seats, if it ends with this margin in ballots.
fn District.margin(self, in_ballots: Int) -> Int {
  if in_ballots > 0 { @seats } else if in_ballots < 0 { -@seats } else { 0 }
}
