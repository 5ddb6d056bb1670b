// How far the night in the tray has got, and which race is being watched.
import ../rules/bookmark { Bookmark }
import ../rules/calls
import ../rules/election { Race }
import ./darkroom

const time_per_batch = 900ms

// The page opens partway through a night, so that there's already something in the tray. But that
// would spoil a sealed one.
var bookmark = bookmark_at(if darkroom.is_sealed { 0 } else { darkroom.night.end() / 2 })

pub var is_playing = false

pub live moment = @bookmark.moment_in(darkroom.election, darkroom.night, darkroom.is_sealed)
pub live is_over = @moment == darkroom.night.end()
pub live has_secrets = darkroom.is_sealed and not @is_over

fn bookmark_at(wanted: Int) -> Bookmark {
  Bookmark(darkroom.election, darkroom.night, wanted.clamp(0, darkroom.night.end()))
}

fn set_position(wanted: Int) { @bookmark = bookmark_at(wanted) }

pub fn set_sealed(wanted: Bool) {
  // The switch leaves the count where it is, even if the election has been swapped.
  set_position(@moment)
  if wanted { darkroom.put_on_seal() } else { darkroom.lift_seal() }
}

var chosen_district: Size? = none

pub live race: Race = match @chosen_district {
  some(index) if index < darkroom.election.districts.size => :district(index)
  else => :overall
}

pub live next_call = calls.next_call(darkroom.election, darkroom.night, @race, @moment)

// Choosing the district that's already being watched goes back to the whole election.
pub fn watch(district: Size?) {
  @chosen_district = if district == @chosen_district { none } else { district }
}

pub fn go_to(wanted: Int) {
  @is_playing = false
  set_position(wanted)
}

pub fn play_or_pause() {
  if @is_over { set_position(0) }
  @is_playing = not @is_playing
}

pub fn rewind() {
  go_to(0)
  @chosen_district = none
}

// Puts an order in the tray, and counts it from the start.
pub fn replay(order: [Int]) {
  darkroom.reorder(order)
  rewind()
  @is_playing = true
  Window.scroll_to("top")
}

// A sealed election is counted afresh, even if it's the one that the bookmark was left in.
task start_each_sealed_election_over {
  restart on darkroom.election

  if darkroom.is_sealed { go_to(0) }
}

task count_batches {
  run while @is_playing

  while not @is_over {
    await sleep(time_per_batch)
    set_position(@moment + 1)
  }

  @is_playing = false
}
