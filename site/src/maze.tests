import random
import ./grid { Direction }

const pair = read_mazes("""
  +-+-+  +-+-+
  |S|O|  |  S|
  + + +  +-+ +
  |   |  |O  |
  +-+-+  +-+-+
  """)

fn exits(maze: Maze, column: Int, row: Int) -> List<Direction> {
  Direction.all.filter(heading => maze.allows(Step { from: Cell { column, row }, heading }))
}

test "each maze in a drawing has its own start and ring" {
  expect pair.map(maze => maze.size) == [2, 2]
  expect pair.map(maze => maze.start) == [Cell { column: 0, row: 0 }, Cell { column: 1, row: 0 }]
  expect pair.map(maze => maze.ring) == [Cell { column: 1, row: 0 }, Cell { column: 0, row: 1 }]
}

test "a wall blocks both of its sides, and so does the border" {
  expect exits(pair[0], 0, 0) == [:down] and exits(pair[0], 1, 0) == [:down]
  expect exits(pair[1], 0, 0) == [:right] and exits(pair[1], 0, 1) == [:right]
  expect exits(pair[1], 1, 1) == [:up, :left]
}

test "any maze that's drawn is read with just its own walls" (seed: u64) {
  var rng = random.new(seed)
  size = 2 + rng.below(5)
  walls_right = List.filled_by(size * size, i => i % size == size - 1 or rng.below(3) == 0)
  walls_below = List.filled_by(size * size, i => i / size == size - 1 or rng.below(3) == 0)
  var marks =
    List.filled_by(size * size, i => if i == 0 { "S" } else if i == 1 { "O" } else { " " })
  rng.shuffle(edit marks)

  var drawing = "+" + "-+".repeat(size)
  for row in 0..size {
    var cells = "|", below = "+"
    for i in row * size..(row + 1) * size {
      cells += marks[i] + if walls_right[i] { "|" } else { " " }
      below += if walls_below[i] { "-+" } else { " +" }
    }

    drawing += "\n{cells}\n{below}"
  }

  maze = read_mazes(drawing)[0]
  expect marks[maze.start.row * size + maze.start.column] == "S"
  expect marks[maze.ring.row * size + maze.ring.column] == "O"
  for i in 0..size * size {
    ways = exits(maze, i % size, i / size)
    expect ways.has(:right) != walls_right[i] and ways.has(:down) != walls_below[i]
    expect ways.has(:left) == (i % size > 0 and not walls_right[i - 1])
    expect ways.has(:up) == (i >= size and not walls_below[i - size])
  }
}
