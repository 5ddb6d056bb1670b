// The caller decides when a race is over. It's told how the counted ballots were cast, but only how
// many are uncounted. This file imports nothing, so it has no way to look inside a batch.

pub type Side = amber | cyan
pub type Verdict = open | called(Side) | tied

// All that's known about a race at one moment of the night. To ask who leads, take its `standing`.
pub data Returns { amber: Size, cyan: Size, uncounted: Size }

pub fn Side.rival(self) -> Side {
  if self == :amber { :cyan } else { :amber }
}

// Who a margin favors, whether it's in ballots or in seats.
pub fn side_ahead(amber_margin: Int) -> Side? {
  claim (result == Side.amber) == (amber_margin > 0)
  claim (result == Side.cyan) == (amber_margin < 0)

  if amber_margin > 0 { Side.amber } else if amber_margin < 0 { Side.cyan } else { none }
}

pub fn Returns.counted(self) -> Int { @amber + @cyan }

// This is the brief's rule for a district. It shares no code with `Standing.verdict`, so that each
// is a check on the other.
pub fn call(returns: Returns) -> Verdict {
  claim (result == :called(:amber)) == (returns.amber - returns.cyan > returns.uncounted)
  claim (result == :called(:cyan)) == (returns.cyan - returns.amber > returns.uncounted)
  claim (result == :tied) == (returns.uncounted == 0 and returns.amber == returns.cyan)

  Returns { amber, cyan, uncounted } = returns
  if amber > cyan + uncounted { return :called(:amber) }
  if cyan > amber + uncounted { return :called(:cyan) }
  if uncounted == 0 { :tied } else { :open }
}

// Where a race stands, in whatever wins it: ballots or seats.
pub data Standing {
  amber: Size,
  cyan: Size,
  undecided: Size,
  // These are the seats of tied districts.
  nobody: Size = 0,
  // Amber's final margin if every uncounted ballot went to cyan, and if every one went to amber.
  lowest: Int,
  highest: Int,
}

pub fn Returns.standing(self) -> Standing {
  claim result.amber == @amber and result.cyan == @cyan and result.undecided == @uncounted
  claim result.lowest == @amber - (@cyan + @uncounted)
  claim result.highest == (@amber + @uncounted) - @cyan

  // A race for ballots is called by the same rule, whichever way it's asked.
  claim result.verdict() == call(self)

  Standing {
    amber: @amber,
    cyan: @cyan,
    undecided: @uncounted,
    lowest: @amber - @cyan - @uncounted,
    highest: @amber - @cyan + @uncounted,
  }
}

pub fn Standing.won(self, side: Side) -> Int {
  if side == :amber { @amber } else { @cyan }
}

pub fn Standing.total(self) -> Int { @amber + @cyan + @undecided + @nobody }

// This is negative for the side that's behind.
pub fn Standing.lead(self, side: Side) -> Int {
  claim result == if side == :amber { @amber - @cyan } else { @cyan - @amber }

  @won(side) - @won(side.rival())
}

pub fn Standing.leader(self) -> Side? { side_ahead(@lead(:amber)) }

// A race is over once both ends of its band have the same result.
pub fn Standing.verdict(self) -> Verdict {
  claim (result == :called(:amber)) == (@lowest > 0 and @highest > 0)
  claim (result == :called(:cyan)) == (@lowest < 0 and @highest < 0)
  claim (result == :tied) == (@lowest == 0 and @highest == 0)

  winner = side_ahead(@lowest)
  if winner != side_ahead(@highest) { return :open }
  if winner is some(side) { :called(side) } else { :tied }
}

// Whether counting more of the ballots, however they were cast, could turn `now` into `later`.
pub spec fn can_become(now: Returns, later: Returns) -> Bool {
  now.amber <= later.amber
    and now.cyan <= later.cyan
    and now.amber + now.cyan + now.uncounted == later.amber + later.cyan + later.uncounted
}

pub proof fn no_ballots_can_overturn_a_call(now: Returns, later: Returns) {
  require can_become(now, later)
  claim call(now) == :open or call(later) == call(now)
}

pub proof fn the_band_only_narrows(now: Returns, later: Returns) {
  require can_become(now, later)
  claim now.standing().lowest <= later.standing().lowest
  claim later.standing().highest <= now.standing().highest
}

pub proof fn the_band_is_just_the_possible_results(now: Returns, end: Returns) {
  require end.uncounted == 0 and end.amber + end.cyan == now.amber + now.cyan + now.uncounted
  claim can_become(now, end)
    == (now.standing().lowest <= end.amber - end.cyan <= now.standing().highest)
}
