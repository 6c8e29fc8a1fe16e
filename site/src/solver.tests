import random
import ./grid { Edge }
import ./helpers { moves, played }
import ./maze { Maze, read_mazes }

// Four strokes are just enough: two round a corner, and then one along the groove on each page.
// The wall on the second page rules out going down first.
const tight = Pad {
  title: "Tight",
  note: "",
  allowance: 4,
  fewest: 4,
  mazes: read_mazes("""
    +-+-+-+  +-+-+-+  +-+-+-+
    |S    |  |S    |  |S    |
    + + + +  +-+ + +  + + + +
    |     |  |     |  |     |
    + + + +  + + + +  + + + +
    |    G|  |    G|  |    G|
    +-+-+-+  +-+-+-+  +-+-+-+
    """),
}

test "a hint is the next move, or how far to go back" {
  expect hint(played(tight, "")) == :play(moves("r")[0])
  expect hint(played(tight, "r")) == :play(moves("d")[0])
  expect hint(played(tight, "rlr")) == :go_back(1)
  expect hint(played(tight, "dr r")) == :go_back(0)
  expect hint(played(tight, "rd r r")) is none
}

// This plays every move in the real game, and shares none of the solver's shortcuts.
fn fewest_by_trying_everything(take game: Game) -> Int? {
  if game.phase() == :finished { return game.strokes.size }
  game.tear()
  game.shade()
  totals = moves("urdlURDL").filter_map(move => {
    var next = copy game
    if next.draw(move) { fewest_by_trying_everything(next) } else { none }
  })

  totals.min()
}

fn small_maze(seed: Int) -> Maze {
  var rng = random.new(u64(seed))
  var cells = List.filled_by(9, i => Cell { column: i % 3, row: i / 3 })
  rng.shuffle(edit cells)
  walls = Set.of(List.filled_by(4, _ => Edge { x: rng.below(5), y: rng.below(5) }))
  Maze { size: 3, start: cells[0], goal: cells[1], walls }
}

test "the solver agrees with trying every move" {
  seed = each(0..40)
  mazes = List.filled_by(3, page => small_maze(seed * 3 + page))
  var game = Game(Pad { ..tight, allowance: 5, mazes })
  found = shortest_finish(game)
  expect found?.size == fewest_by_trying_everything(game)
  game.replay(found else return)
  expect game.phase() == :finished
}
