// Paper and graphite. They take thousands of marks, so they're drawn once and used as patterns.
import browser
import random
import ./layout { point, shaded_area, whole_picture }
import ./pen { Pen, lead_color, paper_color, stroke_line }

// A texture has this many pixels to each unit of the picture.
const fineness = 2.0
const tile_width = 96.0

pub data Textures { paper: CanvasPattern, lead: CanvasPattern, shading: CanvasPattern }

pub fn Textures.new() -> Textures {
  Textures {
    paper: speckled(paper_color, "rgb(140 115 60 / 0.05)"),
    lead: speckled(lead_color, "rgb(235 230 220 / 0.22)"),
    shading: hatching(),
  }
}

fn scrap(width: F64, height: F64) -> Pen {
  canvas = document.create_element("canvas")
  canvas.width = width * fineness
  canvas.height = height * fineness
  pen = canvas.get_context("2d") else panic("this browser has no 2D canvas")
  pen.scale(fineness, fineness)
  pen.line_cap = :round
  pen
}

fn pattern_of(pen: Pen) -> CanvasPattern {
  pattern = pen.create_pattern(pen.canvas, "repeat") else panic("the canvas is empty")
  pattern.set_transform(a: 1.0 / fineness, d: 1.0 / fineness)
  pattern
}

fn speckled(ground: Str, speck: Str) -> CanvasPattern {
  pen = scrap(tile_width, tile_width)
  pen.fill_style = ground
  pen.fill_rect(0, 0, tile_width, tile_width)
  pen.fill_style = speck
  var rng = random.new(1)
  for _ in 0..4000 {
    (x, y) = (rng.float() * tile_width, rng.float() * tile_width)
    pen.fill_rect(x - 0.5, y - 0.5, 0.5 + rng.float(), 0.5 + rng.float())
  }

  pattern_of(pen)
}

// Slanting sweeps with the side of the lead, whose ends are ragged as a hand would leave them.
fn hatching() -> CanvasPattern {
  pen = scrap(whole_picture.width, whole_picture.height)
  pen.stroke_style = speckled("rgb(52 54 64 / 0.5)", "rgb(30 30 38 / 0.6)")
  side = shaded_area.width
  sweeps = 620
  var rng = random.new(2)
  for i in 0..sweeps {
    reach = 2.0 * side * (F64(i) + rng.float()) / F64(sweeps)
    (near, far) = (max(reach - side, 0.0), min(reach, side))
    low = shaded_area.corner() + point(near, far) + point(-4.0, 4.0) * rng.normal()
    high = shaded_area.corner() + point(far, near) + point(4.0, -4.0) * rng.normal()
    pen.global_alpha = 0.1 + 0.13 * rng.float()
    stroke_line(pen, [low, high + point(3.0 * rng.float(), 0.0)], 2.0 + 7.0 * rng.float())
  }

  pattern_of(pen)
}
