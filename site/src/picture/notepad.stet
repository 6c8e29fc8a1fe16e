// The pad itself: its back, its sheets and its binding.
import browser
import random
import ./layout { Point, point, sheet_area }
import ./pen { Pen, blue_ink, cast_shadow, fill_shape, serif, stroke_line }
import ./textures { Textures }

const binding_top = 10.0
const binding_bottom = 58.0
const sheet_thickness = 3.0

// The cardboard back, and the edge of each sheet that's still to come.
pub fn draw_back(pen: Pen, sheets_below: Int) {
  height = sheet_area.bottom() - binding_bottom
  pen.save()
  cast_shadow(pen, 14.0, 4.0, 0.55)
  pen.fill_style = "#a88b62"
  back_height = height + F64(sheets_below + 2) * sheet_thickness
  pen.fill_rect(sheet_area.left - 2.0, binding_bottom, sheet_area.width + 4.0, back_height)
  pen.restore()

  for below in 0..sheets_below {
    top = sheet_area.bottom() + F64(below) * sheet_thickness
    pen.fill_style = "#eee5cd"
    pen.fill_rect(sheet_area.left, top + 0.8, sheet_area.width, sheet_thickness - 0.8)
  }
}

pub fn draw_blank_sheet(pen: Pen, textures: Textures, heading: Str, aside: Str) {
  pen.fill_style = textures.paper
  pen.fill_rect(sheet_area.left, sheet_area.top, sheet_area.width, sheet_area.height)
  pen.stroke_style = "rgb(207 47 37 / 0.4)"
  for y in [116.0, 120.0] {
    stroke_line(pen, [point(sheet_area.left, y), point(sheet_area.right(), y)], 1.0)
  }

  pen.fill_style = blue_ink
  pen.font = "italic 25px {serif}"
  pen.text_align = :left
  pen.fill_text(heading, 78, 106)
  pen.text_align = :right
  pen.fill_text(aside, 562, 106)
}

// The binding, with the stub of each sheet that has been torn off.
pub fn draw_binding(pen: Pen, textures: Textures, title: Str, stubs: Int) {
  pen.fill_style = textures.paper
  pen.fill_rect(sheet_area.left, binding_bottom, sheet_area.width, sheet_area.top - binding_bottom)
  draw_perforations(pen)
  for stub in reverse 0..stubs { draw_stub(pen, textures, stub_outline(stub)) }

  pen.save()
  cast_shadow(pen, 6.0, 2.0, 0.5)
  draw_tape(pen)
  pen.restore()

  pen.save()
  pen.fill_style = "#f0d9a0"
  pen.font = "600 17px {serif}"
  pen.letter_spacing = "4px"
  pen.text_align = :center
  pen.fill_text(title.upper_ascii(), sheet_area.left + sheet_area.width / 2.0, 41)
  pen.restore()
}

fn draw_perforations(pen: Pen) {
  pen.save()
  pen.stroke_style = "rgb(90 70 30 / 0.3)"
  pen.set_line_dash([3, 5])
  stroke_line(pen, [sheet_area.corner(), point(sheet_area.right(), sheet_area.top)], 1.0)
  pen.restore()
}

fn draw_tape(pen: Pen) {
  cloth = pen.create_linear_gradient(0, binding_top, 0, binding_bottom)
  cloth.add_color_stop(0, "#a8443a")
  cloth.add_color_stop(0.2, "#8c2c27")
  cloth.add_color_stop(1, "#71211e")
  pen.fill_style = cloth
  pen.begin_path()
  height = binding_bottom - binding_top
  pen.round_rect(sheet_area.left - 3.0, binding_top, sheet_area.width + 6.0, height, [7, 7, 1, 1])
  pen.fill()
}

// The shadow is a plain copy, since blurring this jagged shape cost more than the rest of a frame.
fn draw_stub(pen: Pen, textures: Textures, outline: [Point]) {
  pen.fill_style = "rgb(70 55 25 / 0.3)"
  fill_shape(pen, outline.map(it => it + point(0.0, 1.5)))
  pen.fill_style = textures.paper
  fill_shape(pen, outline)
}

fn stub_outline(stub: Int) -> List<Point> {
  var rng = random.new(stub)
  teeth = 75
  torn_edge = List.filled_by(teeth + 1, i => {
    wave = 3.0 * (F64(i) / 7.0 + F64(stub) * 2.0).sin()
    sheet_area.corner() + point(sheet_area.width * F64(i) / F64(teeth), wave + 4.0 * rng.float())
  })

  torn_edge + [point(sheet_area.right(), binding_bottom), point(sheet_area.left, binding_bottom)]
}
