// The pencil, and the lines that it leaves.
import browser
import ../dents { Pressure }
import ./layout { Point, point }
import ./pen { Pen, fill_shape, lead_color, stroke_line }

// Each leg bows a little, by an amount that depends on `seed`, so that lines look drawn by hand
// and one that's gone over twice shows as two.
pub fn draw_pencil_line(
  pen: Pen,
  points: [Point],
  pressure: Pressure,
  seed: Int,
  weight: F64 = 1.0,
) {
  var wavering = List<Point>()
  for i in 1..points.size {
    for part in 0..=6 {
      it = points[i - 1].toward(points[i], F64(part) / 6.0)
      wavering.push(it + point((it.y / 31.0 + F64(seed)).sin(), (it.x / 37.0 + F64(seed)).cos()))
    }
  }

  pen.save()
  pen.global_alpha *= if pressure == :hard { 1.0 } else { 0.75 }
  stroke_line(pen, wavering, weight * (if pressure == :hard { 8.5 } else { 3.8 }))
  pen.restore()
}

// For a hard stroke the pencil stands up straighter, so it looks shorter and leaves its shadow.
pub fn draw_pencil(pen: Pen, tip: Point, pressure: Pressure) {
  (length, shadow_angle) = if pressure == :hard { (112.0, 0.42) } else { (148.0, 0.16) }
  pen.save()
  pen.translate(tip.x, tip.y)
  pen.rotate(lean_at(tip) + shadow_angle)
  pen.fill_style = "rgb(30 24 10 / 0.14)"
  fill_shape(pen, cone(30.0) + [point(length * 0.9, 9.0), point(length * 0.9, -9.0)])
  pen.rotate(-shadow_angle)
  draw_barrel(pen, length)
  pen.fill_style = "#e9c592"
  fill_shape(
    pen,
    cone(30.0) + [
      point(34.0, 6.0), point(31.0, 3.0), point(35.0, 0.0), point(31.0, -3.0), point(34.0, -6.0),
    ],
  )
  pen.fill_style = lead_color
  fill_shape(pen, cone(11.0))
  pen.restore()
}

// The pencil leans up and to the right, but less near the picture's edge, which would cut it off.
fn lean_at(tip: Point) -> F64 { -0.8 - max(tip.x - 480.0, 0.0) / 300.0 }

fn cone(length: F64) -> List<Point> {
  [point(length, -0.3 * length), point(0.0, 0.0), point(length, 0.3 * length)]
}

fn draw_barrel(pen: Pen, length: F64) {
  pen.fill_style = "#e88a86"
  pen.begin_path()
  pen.round_rect(length - 20.0, -8.5, 20, 17, 5)
  pen.fill()

  faces = [("#ffd34d", "#e6e6e0"), ("#f5b517", "#b9bab6"), ("#d18e0a", "#8b8c8a")]
  for i, (paint, metal) in faces {
    top = -9.0 + 6.0 * F64(i)
    pen.fill_style = paint
    pen.fill_rect(30, top, length - 50.0, 9.0 - top)
    pen.fill_style = metal
    pen.fill_rect(length - 28.0, top, 15, 9.0 - top)
  }
}
