import ./helpers { played }
import ./maze { read_mazes }

// On flat paper, each of these pages takes two strokes.
const corners = Pad {
  title: "Corners",
  note: "",
  allowance: 5,
  fewest: 4,
  mazes: read_mazes("""
    +-+-+-+  +-+-+-+  +-+-+-+
    |S    |  |S    |  |S    |
    + + + +  + + + +  + + + +
    |     |  |     |  |     |
    + + + +  + + + +  + + + +
    |    O|  |    O|  |    O|
    +-+-+-+  +-+-+-+  +-+-+-+
    """),
}

const right = Move { heading: :right, pressure: :light }

test "a page is solved, torn off and the next one shaded, in that order" {
  var game = played(corners, "r")
  expect not game.tear()
  game = played(corners, "rd")
  expect game.phase() == :page_solved and not game.draw(Move { ..right, heading: :up })
  expect game.tear() and not game.tear()
  expect game.phase() == :unshaded and not game.draw(right)
  game.shade()
  expect game.pencil() == Cell { column: 0, row: 0 } and game.draw(right)
  expect game.pencil() == Cell { column: 2, row: 2 }
}

test "a push into a wall costs nothing" { expect played(corners, "u").strokes_left() == 5 }

test "the pad can be finished with its very last stroke" {
  game = played(corners, "dr rd r")
  expect game.strokes_left() == 0 and game.phase() == :finished
}

test "strokes that are wasted on one page are missed on another" {
  var game = played(corners, "rlrd r")
  expect game.page == 1 and game.phase() == :out_of_strokes
  expect not game.tear() and not game.draw(right)
}

test "undoing puts a torn sheet back, and takes the stroke's dents from both sheets below" {
  var game = played(corners, "RD")
  game.tear()
  expect game.sheet(1).dents.grooves.size == 4 and game.sheet(2).dents.grooves.size == 4
  game.undo()
  expect game.sheet(1).dents.grooves.size == 2 and game.sheet(2).dents.grooves.size == 2
  expect game == played(corners, "R")
  game.rewind(0)
  game.undo()
  expect game == Game(corners)
}

test "an undone stroke leaves no trace" (tries: List<Move>) {
  var game = Game(Pad { ..corners, allowance: 30 })
  for move in tries {
    game.tear()
    game.shade()
    var undone = copy game
    if undone.draw(move) { undone.undo() }
    expect undone == game
    game.draw(move)
  }
}
