// Which parts of a sheet have been shaded so far. It's kept as a grid of small patches.
import math { pi }
import ./layout { Point, point, shaded_area }

const patches_across = 26
const patch_width = shaded_area.width / F64(patches_across)
const lead_radius = 46.0

const patches: List<Point> = List.filled_by(patches_across * patches_across, i => {
  place = point(F64(i % patches_across) + 0.5, F64(i / patches_across) + 0.5)
  shaded_area.corner() + place * patch_width
})

pub type Rubbing { rubbed: Set<Int> }

pub fn Rubbing.new() -> Rubbing { Rubbing { rubbed: Set() } }

pub fn Rubbing.rub(edit self, from: Point, to: Point) {
  for i, patch in patches {
    if distance_to_line(patch, from, to) <= lead_radius { @rubbed.add(i) }
  }
}

fn distance_to_line(spot: Point, from: Point, to: Point) -> F64 {
  (line, offset) = (to - from, spot - from)
  if line.length() == 0.0 { return offset.length() }
  share = (offset.x * line.x + offset.y * line.y) / (line.length() * line.length())
  (spot - from.toward(to, share.clamp(0.0, 1.0))).length()
}

// Nobody wants to hunt for the last corners, so the pencil takes over from here.
pub fn Rubbing.is_mostly_done(self) -> Bool { @rubbed.size * 100 >= patches.size * 65 }

// The middle of each patch that has been rubbed, or that the pencil's own sweep has passed.
pub fn Rubbing.shaded_patches(self, sweep: F64) -> List<Point> {
  front = sweep_tip(sweep)
  var shaded = List<Point>()
  for i, patch in patches {
    if @rubbed.has(i) or patch.x + patch.y < front.x + front.y { shaded.push(patch) }
  }

  shaded
}

// The sweep zigzags from the top left corner, at 0, to the bottom right one, at 1.
pub fn sweep_tip(sweep: F64) -> Point {
  swing = min(sweep, 1.0 - sweep) * 0.8 * (sweep * 9.0 * pi).sin()
  shaded_area.corner() + point(sweep + swing, sweep - swing) * shaded_area.width
}

test "a quick rub shades all that it passes over, and going over it again adds nothing" {
  var rubbing = Rubbing()
  for _ in 0..20 { rubbing.rub(point(-500.0, 396.0), point(900.0, 396.0)) }
  expect rubbing.shaded_patches(0.0).size == 4 * 26 and not rubbing.is_mostly_done()
}

expect Rubbing().shaded_patches(0.0).is_empty() and Rubbing().shaded_patches(1.0).size == 26 * 26
