// Keeps the districts' labels clear of each other.
import ./island { map_height, map_width }
import ./shapes { Point }

// A rectangle on the screen, in pixels.
pub data Bounds { left: F64, top: F64, right: F64, bottom: F64 }

const pixels_between = 1.0

fn Bounds.is_clear_of(self, other: Bounds) -> Bool {
  across = max(other.left - @right, @left - other.right)
  down = max(other.top - @bottom, @top - other.bottom)
  max(across, down) >= pixels_between
}

fn Bounds.is_within(self, frame: Bounds) -> Bool {
  frame.left <= @left and @right <= frame.right and frame.top <= @top and @bottom <= frame.bottom
}

pub fn all_fit(labels: [Bounds], tray: Bounds) -> Bool {
  for at, label in labels {
    if not label.is_within(tray) { return false }
    if not labels[..at].all(other => label.is_clear_of(other)) { return false }
  }

  true
}

// The room that a number needs with its call, in the map's units. tray.css keeps it this small.
pub const number_width = 64.0
pub const number_height = 30.0

const columns = 120
const rows = 72

// Where the middle of each district's number goes. Two towns can be too close even for numbers, so
// each takes the nearest spot that's still free.
pub fn number_spots(towns: [Point]) -> List<Point> {
  claim result.size == towns.size
  claim every later in 0..result.size {
    every earlier in 0..later {
      (result[earlier].x - result[later].x).abs() >= number_width
        or (result[earlier].y - result[later].y).abs() >= number_height
    }
  }

  var taken = List<Point>()
  var free = List.filled_by(columns * rows, at => Point {
    x: map_width * F64(at % columns) / F64(columns),
    y: map_height * F64(at / columns) / F64(rows),
  })

  for town in towns {
    nearest = free.min_by(spot => spot.distance(town)) else panic("the map is full")
    free.retain(spot => {
      (nearest.x - spot.x).abs() >= number_width or (nearest.y - spot.y).abs() >= number_height
    })

    taken.push(nearest)
  }

  taken
}
