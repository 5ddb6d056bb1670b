import browser
import ../rules/night { Night }
import ./atlas { Atlas }
import ./ink { Pen }
import ./paint_map { coats_per_batch }
import ./paint_tray { inset }

// The sheet in the tray. Its grains and its calls are kept on canvases off the screen, so that a
// frame only has to paint what's new.
pub type Sheet { paper: Pen, pub readonly coats: Int = 0, calls: Pen, calls_moment: Size? = none }

fn blank_layer(like: HTMLCanvasElement) -> Pen? {
  canvas = document.create_element("canvas")
  canvas.width = like.width
  canvas.height = like.height
  ink.fresh_pen(canvas, paint_tray.width)
}

pub fn blank_sheet(like: HTMLCanvasElement, atlas: Atlas) -> Sheet? {
  (paper, calls) = (try blank_layer(like), try blank_layer(like))
  paint_tray.basin(paper)
  paper.translate(inset, inset)
  calls.translate(inset, inset)
  paint_map.land(paper, atlas)
  Sheet { paper, calls }
}

pub fn Sheet.develop(edit self, atlas: Atlas, night: Night, moment: Size, coats: Int) {
  paint_map.coats(@paper, atlas, night.order, @coats, coats)
  @coats = coats
  if @calls_moment == moment { return }

  @calls.clear_rect(0, 0, paint_tray.width, paint_tray.height)
  paint_map.calls(@calls, atlas, night, moment)
  @calls_moment = moment
}

pub fn Sheet.show(self, canvas: HTMLCanvasElement, atlas: Atlas, night: Night) {
  pen = ink.fresh_pen(canvas, paint_tray.width) else return
  pen.draw_image(@paper.canvas, 0, 0, paint_tray.width, paint_tray.height)
  pen.save()
  pen.global_composite_operation = :multiply
  pen.draw_image(@calls.canvas, 0, 0, paint_tray.width, paint_tray.height)
  pen.restore()

  batches = F64(@coats) / F64(coats_per_batch)
  paint_tray.liquid(pen, batches * 2.0)
  if @coats % coats_per_batch > 0 {
    arriving = night.order[@coats / coats_per_batch]
    paint_tray.ripples(pen, atlas.towns[arriving.district], batches - batches.floor())
  }
}
