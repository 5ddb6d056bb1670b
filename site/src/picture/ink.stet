import browser
import ../rules/caller { Side }
import ./shapes { Point }

pub type Pen = CanvasRenderingContext2D

pub const paper = "#f3e9d8"

pub fn pencil(opacity: F64) -> Text { "rgb(44 33 28 / {opacity})" }

pub fn tone(side: Side, opacity: F64) -> Text {
  match side {
    :amber => "rgb(226 118 8 / {opacity})"
    :cyan => "rgb(14 98 176 / {opacity})"
  }
}

// Wipes a canvas, and returns a pen for which it's `width` units wide.
pub fn fresh_pen(canvas: HTMLCanvasElement, width: F64) -> Pen? {
  pen = try canvas.get_context("2d")
  pen.reset()
  scale = F64(canvas.width) / width
  pen.scale(scale, scale)
  pen.line_join = :round
  pen
}

// Begins a path through these points.
pub fn trace_line(pen: Pen, points: [Point]) {
  pen.begin_path()
  for point in points { pen.line_to(point.x, point.y) }
}

pub fn stroke(pen: Pen, color: Str, width: F64) {
  pen.stroke_style = color
  pen.line_width = width
  pen.stroke()
}

pub fn fill(pen: Pen, color: Str) {
  pen.fill_style = color
  pen.fill()
}
