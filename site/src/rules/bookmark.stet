// A bookmark is where the count was left. The order or the whole election may have changed since,
// by a student's hand, by Undo or in another tab.
import ./election { Batch, Election }
import ./night { Night }

pub type Bookmark { pub readonly election: Election, pub readonly counted: List<Batch> }

pub fn Bookmark.new(election: Election, night: Night, moment: Size) -> Bookmark {
  require moment <= night.end()
  claim result.election == election and result.counted == night.order[..moment]

  Bookmark { election, counted: copy night.order[..moment] }
}

// The moment to show of the night that's now in the tray. state/no_peeking.stet says what the test
// of the election is for.
pub fn Bookmark.moment_in(self, election: Election, night: Night, is_sealed: Bool) -> Size {
  spec same_time = min(@counted.size, night.end())
  claim if is_sealed { result <= same_time } else { result == same_time }

  // Nothing but counting opens a sealed batch.
  claim if is_sealed {
    every at in 0..result { election == @election and @counted.has(night.order[at]) }
  }

  // The count goes back no further than that needs.
  claim if result < same_time {
    election != @election or not @counted.has(night.order[result])
  }

  moment = min(@counted.size, night.end())
  if not is_sealed { return moment }
  if election != @election { return 0 }
  night.order[..moment].find_where(batch => not @counted.has(batch)) else moment
}
