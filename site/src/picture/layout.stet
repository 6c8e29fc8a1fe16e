// Where things are in the picture. Its units are scaled to fit the canvas.
import ../grid { Cell, Direction, Step }
import ../maze { Maze }

pub data Point { x: F64, y: F64 }
pub Point is vector

pub fn point(x: F64, y: F64) -> Point { Point { x, y } }

pub fn Point.length(self) -> F64 { (@x * @x + @y * @y).sqrt() }

pub fn Point.toward(self, other: Point, share: F64) -> Point { self + (other - self) * share }

pub fn unit(direction: Direction) -> Point { point(F64(direction.across), F64(direction.downward)) }

pub data Area { left: F64, top: F64, width: F64, height: F64 }

pub fn Area.right(self) -> F64 { @left + @width }

pub fn Area.bottom(self) -> F64 { @top + @height }

pub fn Area.corner(self) -> Point { point(@left, @top) }

pub const whole_picture = Area { left: 0.0, top: 0.0, width: 640.0, height: 720.0 }
pub const sheet_area = Area { left: 20.0, top: 72.0, width: 600.0, height: 612.0 }
pub const maze_area = Area { left: 80.0, top: 156.0, width: 480.0, height: 480.0 }
pub const shaded_area = Area { left: 64.0, top: 140.0, width: 512.0, height: 512.0 }

pub fn cell_width(maze: Maze) -> F64 { maze_area.width / F64(maze.size) }

pub fn center(maze: Maze, cell: Cell) -> Point {
  maze_area.corner() + point(F64(cell.column) + 0.5, F64(cell.row) + 0.5) * cell_width(maze)
}

// The badges round the pencil show which ways it can be pushed.
pub const badge_radius = 10.0

pub fn badge_distance(maze: Maze) -> F64 { cell_width(maze) * 0.3 }

// The center of each cell on a path, from where it starts to where it ends.
pub fn waypoints(maze: Maze, path: [Step]) -> List<Point> {
  [center(maze, path[0].from)] + path.map(step => center(maze, step.to()))
}

// The first share of a line whose legs are all the same length.
pub fn first_part(line: [Point], share: F64) -> List<Point> {
  legs = share * F64(line.size - 1)
  whole = legs.to_int_clamped(0, line.size - 2)
  line[..whole + 1] + [line[whole].toward(line[whole + 1], legs - F64(whole))]
}

test "part of a line follows its corners" {
  corner = [point(0.0, 0.0), point(4.0, 0.0), point(4.0, 4.0)]
  expect first_part(corner, 0.375) == [point(0.0, 0.0), point(3.0, 0.0)]
  expect first_part(corner, 0.75) == [point(0.0, 0.0), point(4.0, 0.0), point(4.0, 2.0)]
  expect first_part(corner, 1.0) == corner
}
