// Plane geometry. A polygon is a list of its corners, in order.
import random { Rng }

pub data Point { x: F64, y: F64 }

pub fn Point.toward(self, other: Point, fraction: F64) -> Point {
  Point { x: @x + (other.x - @x) * fraction, y: @y + (other.y - @y) * fraction }
}

pub fn Point.stepped(self, angle: F64, distance: F64) -> Point {
  Point { x: @x + angle.cos() * distance, y: @y + angle.sin() * distance }
}

fn Point.squared_distance(self, other: Point) -> F64 {
  (across, down) = (@x - other.x, @y - other.y)
  across * across + down * down
}

pub fn Point.distance(self, other: Point) -> F64 { @squared_distance(other).sqrt() }

pub fn edges(polygon: [Point]) -> List<(Point, Point)> {
  List.filled_by(polygon.size, at => (polygon[at], polygon[(at + 1) % polygon.size]))
}

// The part of a convex polygon that's nearer to `site` than to `other`.
pub fn nearer_part(polygon: [Point], site: Point, other: Point) -> List<Point> {
  var part = List<Point>()
  for (from, to) in edges(polygon) {
    from_excess = from.squared_distance(site) - from.squared_distance(other)
    to_excess = to.squared_distance(site) - to.squared_distance(other)
    if from_excess <= 0.0 { part.push(from) }
    if (from_excess <= 0.0) != (to_excess <= 0.0) {
      part.push(from.toward(to, from_excess / (from_excess - to_excess)))
    }
  }

  part
}

pub fn centroid(polygon: [Point]) -> Point {
  var x = 0.0, y = 0.0, weight = 0.0
  for (from, to) in edges(polygon) {
    cross = from.x * to.y - to.x * from.y
    x += (from.x + to.x) * cross
    y += (from.y + to.y) * cross
    weight += 3.0 * cross
  }

  Point { x: x / weight, y: y / weight }
}

// The same outline, with a corner at least every `step`, so that it can be bent.
pub fn subdivided(polygon: [Point], step: F64) -> List<Point> {
  edges(polygon).flat_map(((from, to)) => {
    pieces = (from.distance(to) / step).ceil().to_int_clamped(1, 1000)
    List.filled_by(pieces, piece => from.toward(to, F64(piece) / F64(pieces)))
  })
}

// Every point of a convex polygon is equally likely.
pub fn point_inside(polygon: [Point], edit rng: Rng) -> Point {
  areas = List.filled_by(polygon.size - 2, at => area(polygon[0], polygon[at + 1], polygon[at + 2]))
  triangle = rng.weighted(areas) else panic("a district has no area")
  on_far_edge = polygon[triangle + 1].toward(polygon[triangle + 2], rng.float())
  polygon[0].toward(on_far_edge, rng.float().sqrt())
}

fn area(a: Point, b: Point, c: Point) -> F64 {
  ((b.x - a.x) * (c.y - a.y) - (c.x - a.x) * (b.y - a.y)).abs() / 2.0
}
