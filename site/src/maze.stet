// The maze on one page, and how it's read from a drawing.
import ./grid { Cell, Edge, Step }

pub data Maze { size: Int, start: Cell, ring: Cell, walls: Set<Edge> = Set() }

pub fn Maze.contains(self, cell: Cell) -> Bool {
  0 <= cell.column < @size and 0 <= cell.row < @size
}

pub fn Maze.allows(self, step: Step) -> Bool {
  @contains(step.to()) and not @walls.has(step.edge())
}

// Reads square mazes that are drawn side by side, two spaces apart. S is a start and O is a ring.
//
//     +-+-+  +-+-+
//     |S|O|  |S  |
//     + + +  +-+ +
//     |   |  |O  |
//     +-+-+  +-+-+
pub fn read_mazes(drawing: Str) -> List<Maze> {
  lines = drawing.lines()
  width = lines.size
  var mazes = List<Maze>()
  for left in 0..lines[0].size by width + 2 {
    mazes.push(read_maze(lines.map(line => line[left..left + width])))
  }

  mazes
}

fn read_maze(lines: [Str]) -> Maze {
  var walls = Set<Edge>()
  for y in 0..lines.size - 2 {
    for x in 0..lines.size - 2 {
      if lines[y + 1][x + 1] is '|' | '-' { walls.add(Edge { x, y }) }
    }
  }

  Maze { size: lines.size / 2, start: find_mark(lines, 'S'), ring: find_mark(lines, 'O'), walls }
}

fn find_mark(lines: [Str], mark: u8) -> Cell {
  for y, line in lines {
    if line.find(mark) is some(x) { return Cell { column: x / 2, row: y / 2 } }
  }

  panic("a maze has no {Char(mark)}")
}
