// Marks that help the player aim, and aren't part of the drawing.
import browser
import ../dents { Stroke }
import ../grid { Cell, Direction, Step }
import ../maze { Maze }
import ./layout { badge_distance, badge_radius, center, unit, waypoints }
import ./marks { chevron }
import ./pen { Pen, begin_circle, stroke_line }

const guide_color = "#0a7d62"

// A badge for each way that the pencil can be pushed.
pub fn draw_exits(pen: Pen, maze: Maze, from: Cell) {
  for heading in Direction.all {
    if not maze.allows(Step { from, heading }) { continue }
    middle = center(maze, from) + unit(heading) * badge_distance(maze)
    pen.fill_style = guide_color
    begin_circle(pen, middle, badge_radius)
    pen.fill()
    pen.stroke_style = "white"
    stroke_line(pen, chevron(middle, heading, 4.5), 2.2)
  }
}

// A dotted line along a stroke that hasn't been made yet, and a circle where it would stop.
pub fn draw_preview(pen: Pen, maze: Maze, stroke: Stroke, weight: F64 = 1.0) {
  pen.save()
  pen.stroke_style = guide_color
  pen.line_width = 3.5 * weight
  begin_circle(pen, center(maze, stroke.end()), 11.0)
  pen.stroke()
  pen.set_line_dash([0.0, 14.0 * weight])
  width = if stroke.pressure == :hard { 9.0 } else { 6.0 }
  stroke_line(pen, waypoints(maze, stroke.path), width * weight)
  pen.restore()
}
