// Shapes that the canvas takes several calls to draw.
import browser
import math { tau }
import ./color { Color }

pub type Pen = CanvasRenderingContext2D

pub fn disc(pen: Pen, x: F64, y: F64, radius: F64, fill: Str) {
  oval(pen, x, y, radius, radius, fill)
}

pub fn oval(pen: Pen, x: F64, y: F64, across: F64, down: F64, fill: Str, tilt: F64 = 0.0) {
  pen.fill_style = fill
  pen.begin_path()
  pen.ellipse(x, y, across, down, tilt, 0, tau)
  pen.fill()
}

pub fn ring(pen: Pen, x: F64, y: F64, radius: F64, stroke: Str, width: F64) {
  pen.stroke_style = stroke
  pen.line_width = width
  pen.begin_path()
  pen.arc(x, y, radius, 0, tau)
  pen.stroke()
}

pub fn glow(pen: Pen, x: F64, y: F64, radius: F64, color: Color, opacity: F64) {
  light = pen.create_radial_gradient(x, y, 0, x, y, radius)
  light.add_color_stop(0, color.css(opacity))
  light.add_color_stop(0.4, color.css(opacity * 0.4))
  light.add_color_stop(1, color.css(0.0))
  pen.fill_style = light
  pen.fill_rect(x - radius, y - radius, 2.0 * radius, 2.0 * radius)
}

pub fn outline(pen: Pen, points: [(F64, F64)]) {
  pen.begin_path()
  for (x, y) in points { pen.line_to(x, y) }
}

pub fn polygon(pen: Pen, points: [(F64, F64)], fill: Str) {
  outline(pen, points)
  pen.fill_style = fill
  pen.fill()
}

pub fn line(pen: Pen, points: [(F64, F64)], stroke: Str, width: F64) {
  outline(pen, points)
  pen.stroke_style = stroke
  pen.line_width = width
  pen.line_cap = :round
  pen.line_join = :round
  pen.stroke()
}

pub fn caption(pen: Pen, text: Str, x: F64, y: F64, fill: Str, size: Int = 12) {
  pen.font = font(size)
  pen.text_align = :center
  pen.text_baseline = :middle
  pen.fill_style = fill
  Lettering.write(pen, text, x, y)
}

// All the picture's writing goes through here, so that a test can read it.
pub port Lettering {
  write(pen: Pen, text: Str, x: F64, y: F64)
}

pub data CanvasLettering {}

pub CanvasLettering is Lettering {
  fn write(self, pen: Pen, text: Str, x: F64, y: F64) { pen.fill_text(text, x, y) }
}

pub fn caption_width(pen: Pen, text: Str, size: Int) -> F64 {
  pen.font = font(size)
  pen.measure_text(text).width
}

fn font(size: Int) -> Text { "600 {size}px system-ui, sans-serif" }

// A canvas that's never shown, for what's drawn once and then copied in each frame.
pub fn spare_pen(width: Int, height: Int) -> Pen {
  pen = document.create_element("canvas").get_context("2d")
    else panic("a new canvas has no other context")
  prepare(pen, width, height)
  pen
}

// A browser may take any canvas away, and give it back blank with all its pen's settings undone.
// Nothing here has a mitered corner, so that setting serves as a seal, which a wipe breaks.
const seal = 11.0

pub fn prepare(pen: Pen, width: Int, height: Int) {
  pen.canvas.width = width
  pen.canvas.height = height
  pen.miter_limit = seal
}

// Not every browser can be asked.
pub fn is_lost(pen: Pen) -> Bool {
  pen.is_context_lost() catch _ { false }
}

// Whether a canvas has kept all that it's been given since it was prepared.
pub fn is_intact(pen: Pen) -> Bool { not is_lost(pen) and pen.miter_limit == seal }
