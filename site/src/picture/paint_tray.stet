// Paints the developing tray that the map lies in.
import browser
import math { tau }
import ./ink { Pen }
import ./island { map_height, map_width }
import ./shapes { Point }

// The distance from the tray's edge to the map's.
pub const inset = 36.0
pub const width = map_width + 2.0 * inset
pub const height = map_height + 2.0 * inset

// The tray, with a blank sheet of paper in it.
pub fn basin(pen: Pen) {
  fill_ring(pen, 0.0, "#a83526", "#4a110c")
  fill_ring(pen, 2.0, "#7d2016", "#52130d")
  fill_ring(pen, 9.0, "#260705", "#7a2117")
  fill_ring(pen, 14.0, "#3d0d08", "#2a0806")

  pen.save()
  pen.shadow_color = "#000a"
  pen.shadow_blur = 18
  pen.shadow_offset_y = 6
  pen.fill_style = ink.paper
  pen.fill_rect(inset - 8.0, inset - 8.0, map_width + 16.0, map_height + 16.0)
  pen.restore()
}

// The developer over the paper, which catches the safelight. It sways as `rocking` grows.
pub fn liquid(pen: Pen, rocking: F64) {
  (x, y) = (width * 0.49, height * 0.45)
  depth = pen.create_radial_gradient(x, y, height * 0.48, x, y, width * 0.62)
  depth.add_color_stop(0, "rgb(190 90 20 / 0.03)")
  depth.add_color_stop(1, "rgb(112 26 0 / 0.58)")
  pen.save()
  trace_ring(pen, 14.0)
  pen.clip()
  pen.fill_style = depth
  pen.fill()

  for (level, phase) in [(24.0, 0.0), (37.0, 0.9), (height - 25.0, 3.0)] {
    crest = List.filled_by(57, step => {
      along = F64(step) * width / 56.0
      sway = 5.0 * (along / 70.0 + rocking + phase).sin() + 2.0 * (along / 27.0 - rocking).sin()
      Point { x: along, y: level + sway }
    })

    ink.trace_line(pen, crest)
    ink.stroke(pen, "rgb(255 170 140 / 0.07)", 7.0)
    ink.stroke(pen, "rgb(255 215 195 / 0.2)", 1.0)
  }

  pen.restore()
}

// Rings spread from where a batch fell, as `age` goes from 0 to 1.
pub fn ripples(pen: Pen, center: Point, age: F64) {
  pen.save()
  trace_ring(pen, 14.0)
  pen.clip()
  for reach in [70.0, 110.0, 150.0] {
    pen.begin_path()
    pen.arc(center.x + inset, center.y + inset, reach * age.sqrt(), 0, tau)
    ink.stroke(pen, "rgb(90 20 10 / {0.16 * (1.0 - age)})", 6.0)
    ink.stroke(pen, "rgb(255 255 255 / {0.8 * (1.0 - age)})", 1.6)
  }

  pen.restore()
}

fn trace_ring(pen: Pen, margin: F64) {
  pen.begin_path()
  pen.round_rect(margin, margin, width - 2.0 * margin, height - 2.0 * margin, [28.0 - margin])
}

fn fill_ring(pen: Pen, margin: F64, top: Str, bottom: Str) {
  light = pen.create_linear_gradient(0, 0, width * 0.2, height)
  light.add_color_stop(0, top)
  light.add_color_stop(1, bottom)
  trace_ring(pen, margin)
  pen.fill_style = light
  pen.fill()
}
