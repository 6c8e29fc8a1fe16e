// The squared paper that every maze is drawn on.
import json { Json }

pub table Direction | across: Int | downward: Int {
  up                | 0           | -1
  right             | 1           | 0
  down              | 0           | 1
  left              | -1          | 0
}

pub Direction is Json

pub fn Direction.clockwise(self) -> Direction {
  match self {
    :up => :right
    :right => :down
    :down => :left
    :left => :up
  }
}

pub fn Direction.opposite(self) -> Direction { @clockwise().clockwise() }

pub fn Direction.counterclockwise(self) -> Direction { @opposite().clockwise() }

pub data Cell { column: Int, row: Int }
pub Cell is Json

// The link between two neighboring cells. Its coordinates are the sums of theirs, so it's the same
// from either side.
pub data Edge { x: Int, y: Int }

// A move from one cell to its neighbor.
pub data Step { from: Cell, heading: Direction }

pub fn Step.to(self) -> Cell {
  Cell { column: @from.column + @heading.across, row: @from.row + @heading.downward }
}

pub fn Step.edge(self) -> Edge {
  Edge { x: 2 * @from.column + @heading.across, y: 2 * @from.row + @heading.downward }
}

// The step that goes on from the end of this one.
pub fn Step.then(self, heading: Direction) -> Step { Step { from: @to(), heading } }

pub fn Step.reversed(self) -> Step { @then(@heading.opposite()) }

// A wall or a groove is met from both of its sides, and from nowhere else.
pub proof fn edges_join_two_cells(a: Step, b: Step) {
  claim (a.edge() == b.edge()) == (b == a or b == a.reversed())
}

// The two turns are at right angles to the way ahead, one on each side of it.
pub proof fn turns_are_sideways(ahead: Direction) {
  spec (right, left) = (ahead.clockwise(), ahead.counterclockwise())
  claim right.across == -ahead.downward and right.downward == ahead.across
  claim left.across == -right.across and left.downward == -right.downward
}

expect Direction.up.clockwise() == :right and Direction.up.counterclockwise() == :left
expect Step { from: Cell { column: 2, row: 5 }, heading: :up }.to() == Cell { column: 2, row: 4 }
