// Paints the map in three layers: the bare land, the grains, and the borders with their calls.
import browser
import math { tau }
import ../rules/caller { Side, call }
import ../rules/election { Batch }
import ../rules/night { Night }
import ./atlas { Atlas }
import ./ink { Pen }
import ./shapes { Point }

// A batch's grains are laid in thin coats, so that they surface gradually, and so that neither side
// covers the other.
pub const coats_per_batch = 40

const grains_per_glow = 20

// Rings the coast with water lines, as an engraved map does.
pub fn land(pen: Pen, atlas: Atlas) {
  for (width, opacity) in [(26.0, 0.14), (15.0, 0.24), (7.0, 0.4)] {
    outline_districts(pen, atlas, ink.paper, width + 2.0)
    outline_districts(pen, atlas, ink.pencil(opacity), width)
    outline_districts(pen, atlas, ink.paper, width - 1.2)
  }

  for border in atlas.borders {
    ink.trace_line(pen, border)
    ink.fill(pen, "#fbf5e9")
  }
}

pub fn coats(pen: Pen, atlas: Atlas, order: [Batch], from: Int, to: Int) {
  for coat in from..to {
    (batch, part) = (order[coat / coats_per_batch], coat % coats_per_batch)
    for side in Side.all {
      points = atlas.grains.get((batch.id, side)) else panic("the atlas is of another election")
      first = points.size * part / coats_per_batch
      last = points.size * (part + 1) / coats_per_batch
      pen.fill_style = ink.tone(side, 0.8)
      for point in points[first..last] { grain(pen, point, atlas.grain_size) }
      for at in first..last {
        if at % grains_per_glow == 0 { glow(pen, points[at], side) }
      }
    }
  }
}

// Faint stains among the grains build up the soft tones of a photograph.
fn glow(pen: Pen, at: Point, side: Side) {
  pen.fill_style = ink.tone(side, 0.035)
  grain(pen, at, 17.0)
}

// A square is much quicker to paint than a circle, and a fine grain looks the same either way.
fn grain(pen: Pen, at: Point, size: F64) {
  if size < 2.0 {
    pen.fill_rect(at.x - size / 2.0, at.y - size / 2.0, size, size)
  } else {
    pen.begin_path()
    pen.arc(at.x, at.y, size / 2.0, 0, tau)
    pen.fill()
  }
}

// A district that has been called is toned in its winner's color.
pub fn calls(pen: Pen, atlas: Atlas, night: Night, moment: Size) {
  for district, border in atlas.borders {
    :called(side) = call(night.returns(:district(district), moment)) else continue
    pen.save()
    ink.trace_line(pen, border)
    pen.close_path()
    pen.clip()
    pen.global_composite_operation = :multiply
    ink.fill(pen, ink.tone(side, 0.3))
    for width in [16.0, 9.0, 4.0, 3.0] { ink.stroke(pen, ink.tone(side, 0.2), width) }
    pen.restore()
  }

  outline_districts(pen, atlas, ink.pencil(0.7), 0.8)
}

fn outline_districts(pen: Pen, atlas: Atlas, color: Str, width: F64) {
  for border in atlas.borders {
    ink.trace_line(pen, border)
    pen.close_path()
    ink.stroke(pen, color, width)
  }
}
