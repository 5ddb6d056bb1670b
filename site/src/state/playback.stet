// How far the night in the tray has got, and which race is being watched.
import ../rules/bookmark { Bookmark }
import ../rules/calls
import ../rules/election { Race }
import ./darkroom

const time_per_batch = 900ms

// The page opens partway through a night, so that there's already something in the tray.
var bookmark = bookmark_at(darkroom.night.end() / 2)

pub var is_playing = false

pub live moment = @bookmark.moment_in(darkroom.election, darkroom.night, darkroom.is_sealed)
pub live is_over = @moment == darkroom.night.end()

fn bookmark_at(wanted: Int) -> Bookmark {
  Bookmark(darkroom.election, darkroom.night, wanted.clamp(0, darkroom.night.end()))
}

fn set_position(wanted: Int) { @bookmark = bookmark_at(wanted) }

// Moves the bookmark to the moment that's showing, without pausing the count.
pub fn mark_this_moment() { set_position(@moment) }

var chosen_district: Size? = none

pub live race: Race = match @chosen_district {
  some(index) if index < darkroom.election.districts.size => :district(index)
  else => :overall
}

pub live next_call = calls.next_call(darkroom.election, darkroom.night, @race, @moment)

// Choosing the district that's already being watched goes back to the whole election.
pub fn watch(district: Size?) {
  @chosen_district = if district == @chosen_district { none } else { district }
}

pub fn go_to(wanted: Int) {
  @is_playing = false
  set_position(wanted)
}

pub fn play_or_pause() {
  if @is_over { set_position(0) }
  @is_playing = not @is_playing
}

// A night that has just been cast, opened or replayed is watched whole and from its start. That's
// so with or without No peeking, and even if the election is the same.
pub fn rewind() {
  go_to(0)
  @chosen_district = none
}

// Puts an order in the tray, and counts it from the start.
pub fn replay(order: [Int]) {
  darkroom.reorder(order)
  rewind()
  @is_playing = true
  Window.scroll_to("top")
}

task count_batches {
  run while @is_playing

  while not @is_over {
    await sleep(time_per_batch)
    set_position(@moment + 1)
  }

  @is_playing = false
}
