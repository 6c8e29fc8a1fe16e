// What's on a sheet: the maze in ink, the grooves, and the pencil's lines.
import browser
import ../dents { Groove }
import ../grid { Direction, Edge }
import ../maze { Maze }
import ../slide { Sheet }
import ./layout { Point, cell_width, center, maze_area, point, sheet_area, unit, waypoints }
import ./pen { Pen, add_line, begin_circle, blue_ink, red_ink, stroke_line }
import ./textures { Textures }

// `weight` thickens the lines for a small picture.
pub fn draw_maze(pen: Pen, maze: Maze, weight: F64 = 1.0) {
  draw_squares(pen, maze)
  pen.stroke_style = blue_ink
  for wall in maze.walls { stroke_line(pen, wall_ends(maze, wall), 6.5 * weight) }
  pen.line_width = 6.5 * weight
  pen.stroke_rect(maze_area.left, maze_area.top, maze_area.width, maze_area.height)

  pen.fill_style = blue_ink
  begin_circle(pen, center(maze, maze.start), 8.0 * weight)
  pen.fill()

  pen.stroke_style = red_ink
  pen.line_width = 5.5 * weight
  begin_circle(pen, center(maze, maze.ring), cell_width(maze) * 0.26)
  pen.stroke()
}

fn draw_squares(pen: Pen, maze: Maze) {
  pen.stroke_style = "rgb(30 70 150 / 0.26)"
  for i in 1..maze.size {
    Point { x, y } = maze_area.corner() + point(1.0, 1.0) * (F64(i) * cell_width(maze))
    stroke_line(pen, [point(x, maze_area.top), point(x, maze_area.bottom())], 1.2)
    stroke_line(pen, [point(maze_area.left, y), point(maze_area.right(), y)], 1.2)
  }
}

fn wall_ends(maze: Maze, wall: Edge) -> List<Point> {
  half = cell_width(maze) / 2.0
  middle = maze_area.corner() + point(F64(wall.x + 1), F64(wall.y + 1)) * half
  along = if wall.x % 2 == 0 { point(half, 0.0) } else { point(0.0, half) }
  [middle - along, middle + along]
}

// Graphite misses the bottom of a groove, so that shows as bare paper. A groove has one chevron
// for each unit of its depth, and they point the way that it was drawn.
pub fn draw_shading(pen: Pen, textures: Textures, sheet: Sheet) {
  pen.fill_style = textures.shading
  pen.fill_rect(sheet_area.left, sheet_area.top, sheet_area.width, sheet_area.height)
  pen.stroke_style = "#77767a"
  stroke_grooves(pen, sheet, point(-1.3, -1.3))
  pen.stroke_style = textures.paper
  stroke_grooves(pen, sheet, point(0.0, 0.0))
  pen.stroke_style = "#857c69"
  for _, groove in sheet.dents.grooves { draw_depth(pen, sheet.maze, groove) }
}

// Each patch is a sliver that slants as the hatching does, so the edge of the shading is ragged.
pub fn clip_to_patches(pen: Pen, patches: [Point]) {
  pen.begin_path()
  for patch in patches {
    along = point(1.0, -1.0) * (34.0 + 12.0 * (patch.x * patch.y).sin())
    across = point(7.0, 7.0)
    add_line(pen, [patch - along, patch - across, patch + along, patch + across])
  }

  pen.clip()
}

// Before it's shaded, a groove shows only as a faint shadow on one side and a glint on the other.
pub fn draw_faint_grooves(pen: Pen, sheet: Sheet, floor_color: Str, weight: F64 = 1.0) {
  pen.stroke_style = "#b9aa82"
  stroke_grooves(pen, sheet, point(-weight, -weight))
  pen.stroke_style = "#fffdf5"
  stroke_grooves(pen, sheet, point(weight, weight))
  pen.stroke_style = floor_color
  stroke_grooves(pen, sheet, point(0.0, 0.0))
}

fn stroke_grooves(pen: Pen, sheet: Sheet, offset: Point) {
  for _, groove in sheet.dents.grooves {
    ends = waypoints(sheet.maze, [groove.drawn]).map(it => it + offset)
    stroke_line(pen, ends, groove_width(groove.depth))
  }
}

pub fn groove_width(depth: Int) -> F64 { 8.0 + 7.0 * F64(min(depth, 4)) }

fn draw_depth(pen: Pen, maze: Maze, groove: Groove) {
  for place in chevron_places(maze, groove) {
    stroke_line(pen, chevron(place, groove.drawn.heading, 4.5), 1.8)
  }
}

// The middle of each of a groove's chevrons, in the order that they point.
fn chevron_places(maze: Maze, groove: Groove) -> List<Point> {
  step = groove.drawn
  middle = center(maze, step.from).toward(center(maze, step.to()), 0.5)
  gap = min(7.0, cell_width(maze) * 0.6 / F64(groove.depth))
  List.filled_by(groove.depth, i => {
    middle + unit(step.heading) * ((F64(i) - F64(groove.depth - 1) / 2.0) * gap)
  })
}

// Whatever is drawn next skips over each groove's chevrons, so that they can still be read.
pub fn clip_around_chevrons(pen: Pen, sheet: Sheet) {
  pen.begin_path()
  pen.rect(sheet_area.left, sheet_area.top, sheet_area.width, sheet_area.height)
  for _, groove in sheet.dents.grooves {
    places = chevron_places(sheet.maze, groove)
    margin = (unit(groove.drawn.heading) + unit(groove.drawn.heading.clockwise())) * 8.0
    (corner, opposite) = (places[0] - margin, places[places.size - 1] + margin)
    pen.rect(corner.x, corner.y, opposite.x - corner.x, opposite.y - corner.y)
  }

  pen.clip(:evenodd)
}

pub fn chevron(middle: Point, heading: Direction, size: F64) -> List<Point> {
  forward = unit(heading) * (size / 2.0)
  sideways = unit(heading.clockwise()) * size
  [middle - forward - sideways, middle + forward, middle - forward + sideways]
}

expect chevron(point(0.0, 0.0), :right, 2.0)
  == [point(-1.0, -2.0), point(1.0, 0.0), point(-1.0, 2.0)]
