// The colors of the picture, and small helpers for drawing on a canvas.
import browser
import math { tau }
import ./layout { Area, Point }

pub type Pen = CanvasRenderingContext2D

pub const paper_color = "#f8f1de"
pub const blue_ink = "#1b3480"
pub const red_ink = "#cf2f25"
pub const lead_color = "#26252a"
pub const serif = `"Iowan Old Style", "Palatino Linotype", Palatino, Georgia, serif`

// Wipes a canvas, gives it the screen's own resolution, and makes it show this part of the picture.
pub fn pen_for(canvas: HTMLCanvasElement, shown: Area) -> Pen? {
  scale = F64(canvas.client_width) * window.device_pixel_ratio / shown.width
  canvas.width = (shown.width * scale).round()
  canvas.height = (shown.height * scale).round()
  pen = try canvas.get_context("2d")
  pen.scale(scale, scale)
  pen.translate(-shown.left, -shown.top)
  pen.line_cap = :round
  pen.line_join = :round
  pen
}

pub fn add_line(pen: Pen, points: [Point]) {
  for i, it in points {
    if i == 0 { pen.move_to(it.x, it.y) } else { pen.line_to(it.x, it.y) }
  }
}

pub fn stroke_line(pen: Pen, points: [Point], width: F64) {
  pen.begin_path()
  add_line(pen, points)
  pen.line_width = width
  pen.stroke()
}

pub fn fill_shape(pen: Pen, points: [Point]) {
  pen.begin_path()
  add_line(pen, points)
  pen.fill()
}

pub fn begin_circle(pen: Pen, middle: Point, radius: F64) {
  pen.begin_path()
  pen.arc(middle.x, middle.y, radius, 0, tau)
}

// A canvas measures shadows in its own pixels, whatever scale it draws at.
pub fn cast_shadow(pen: Pen, blur: F64, drop: F64, opacity: F64) {
  matrix = pen.get_transform()
  scale = matrix.a.hypot(matrix.b)
  pen.shadow_color = "rgb(10 12 10 / {opacity})"
  pen.shadow_blur = blur * scale
  pen.shadow_offset_y = drop * scale
}
