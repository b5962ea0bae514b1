// Paints a sketch on a canvas.
import browser
import math { tau }
import ../scene/camera { Pixel }
import ../scene/sketch { Shape, Sketch }

// More pixels than this cost more time than they're worth.
const sharpest = 2.0

pub fn paint(canvas: HTMLCanvasElement, sketch: Sketch) {
  pen = canvas.get_context("2d") else return
  ratio = min(window.device_pixel_ratio, sharpest)
  width = (F64(canvas.client_width) * ratio).to_int_clamped(1, 8192)
  height = (F64(canvas.client_height) * ratio).to_int_clamped(1, 8192)
  if canvas.width != width { canvas.width = width }
  if canvas.height != height { canvas.height = height }

  pen.reset_transform()
  pen.clear_rect(0, 0, width, height)
  pen.scale(ratio, ratio)
  pen.line_cap = :round
  pen.line_join = :round
  pen.text_align = :center
  pen.text_baseline = :middle
  for position in sketch.painting_order() { paint_shape(pen, sketch.shapes[position]) }
}

fn paint_shape(pen: CanvasRenderingContext2D, shape: Shape) {
  pen.begin_path()
  match shape {
    :polygon(corners, color) => {
      trace_path(pen, corners)
      pen.fill_style = color.css()
      pen.fill()

      // Filling twice closes the hairline that smoothing leaves between neighbors.
      if color.opacity == 1.0 { pen.fill() }
    }
    :lines(paths, width, color) => {
      for path in paths { trace_path(pen, path) }
      pen.line_width = width
      pen.stroke_style = color.css()
      pen.stroke()
    }
    :disc(middle, radius, color) => {
      pen.arc(middle.x, middle.y, radius, 0, tau)
      pen.fill_style = color.css()
      pen.fill()
    }
    :label(middle, text, size, color) => {
      pen.font = "700 {size.to_fixed(0)}px system-ui, sans-serif"
      pen.fill_style = color.css()
      pen.fill_text(text, middle.x, middle.y)
    }
  }
}

fn trace_path(pen: CanvasRenderingContext2D, path: [Pixel]) {
  for i, pixel in path {
    if i == 0 { pen.move_to(pixel.x, pixel.y) } else { pen.line_to(pixel.x, pixel.y) }
  }
}
