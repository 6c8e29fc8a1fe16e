import ./grid { Direction }

const pair = read_mazes("""
  +-+-+  +-+-+
  |S|G|  |  S|
  + + +  +-+ +
  |   |  |G  |
  +-+-+  +-+-+
  """)

fn exits(maze: Maze, column: Int, row: Int) -> List<Direction> {
  Direction.all.filter(heading => maze.allows(Step { from: Cell { column, row }, heading }))
}

test "each maze in a drawing has its own start and goal" {
  expect pair.map(maze => maze.size) == [2, 2]
  expect pair.map(maze => maze.start) == [Cell { column: 0, row: 0 }, Cell { column: 1, row: 0 }]
  expect pair.map(maze => maze.goal) == [Cell { column: 1, row: 0 }, Cell { column: 0, row: 1 }]
}

test "a wall blocks both of its sides, and so does the border" {
  expect exits(pair[0], 0, 0) == [:down] and exits(pair[0], 1, 0) == [:down]
  expect exits(pair[1], 0, 0) == [:right] and exits(pair[1], 0, 1) == [:right]
  expect exits(pair[1], 1, 1) == [:up, :left]
}
