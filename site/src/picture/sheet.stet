import browser
import ../rules/night { Night }
import ./atlas { Atlas }
import ./ink { Pen }
import ./paint_map { coats_per_batch }
import ./paint_tray { inset }

// The sheet in the tray. It's a canvas off the screen that keeps the grains that have surfaced, so
// that a frame only has to paint the new ones.
pub type Sheet { pen: Pen, pub readonly coats: Int = 0 }

pub fn blank_sheet(like: HTMLCanvasElement, atlas: Atlas) -> Sheet? {
  canvas = document.create_element("canvas")
  canvas.width = like.width
  canvas.height = like.height
  pen = try ink.fresh_pen(canvas, paint_tray.width)
  paint_tray.basin(pen)
  pen.translate(inset, inset)
  paint_map.land(pen, atlas)
  Sheet { pen }
}

pub fn Sheet.develop(edit self, atlas: Atlas, night: Night, coats: Int) {
  paint_map.coats(@pen, atlas, night.order, @coats, coats)
  @coats = coats
}

pub fn Sheet.show(self, canvas: HTMLCanvasElement, atlas: Atlas, night: Night, moment: Size) {
  pen = ink.fresh_pen(canvas, paint_tray.width) else return
  pen.draw_image(@pen.canvas, 0, 0, paint_tray.width, paint_tray.height)
  pen.save()
  pen.translate(inset, inset)
  paint_map.calls(pen, atlas, night, moment)
  pen.restore()

  batches = F64(@coats) / F64(coats_per_batch)
  paint_tray.liquid(pen, batches * 2.0)
  if @coats % coats_per_batch > 0 {
    arriving = night.order[@coats / coats_per_batch]
    paint_tray.ripples(pen, atlas.towns[arriving.district], batches - batches.floor())
  }
}
