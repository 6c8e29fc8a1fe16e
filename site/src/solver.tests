import random
import ./grid { Edge }
import ./helpers { moves, played }
import ./maze { Maze, read_mazes }
import ./pads { pads }

// Four strokes are just enough: two round a corner, and then one along the groove on each page.
// The wall on the second page rules out going down first.
const tight = Pad {
  title: "Tight",
  note: "",
  allowance: 4,
  fewest: 4,
  mazes: read_mazes("""
    +-+-+-+  +-+-+-+  +-+-+-+
    |S    |  |S    |  |S    |
    + + + +  +-+ + +  + + + +
    |     |  |     |  |     |
    + + + +  + + + +  + + + +
    |    O|  |    O|  |    O|
    +-+-+-+  +-+-+-+  +-+-+-+
    """),
}

test "a hint is the next move, or how far to go back" {
  expect hint(played(tight, "")) == :play(moves("r")[0])
  expect hint(played(tight, "r")) == :play(moves("d")[0])
  expect hint(played(tight, "rlr")) == :go_back(1)
  expect hint(played(tight, "dr r")) == :go_back(0)
  expect hint(played(tight, "rd r r")) is none
}

// This plays every move in the real game, and shares none of the solver's shortcuts.
fn fewest_by_trying_everything(take game: Game) -> Int? {
  if game.phase() == :finished { return game.strokes.size }
  game.tear()
  game.shade()
  totals = moves("urdlURDL").filter_map(move => {
    var next = copy game
    if next.draw(move) { fewest_by_trying_everything(next) } else { none }
  })

  totals.min()
}

fn small_maze(seed: Int) -> Maze {
  var rng = random.new(u64(seed))
  var cells = List.filled_by(9, i => Cell { column: i % 3, row: i / 3 })
  rng.shuffle(edit cells)
  walls = Set.of(List.filled_by(4, _ => Edge { x: rng.below(5), y: rng.below(5) }))
  Maze { size: 3, start: cells[0], ring: cells[1], walls }
}

test "the solver agrees with trying every move" {
  seed = each(0..40)
  mazes = List.filled_by(3, page => small_maze(seed * 3 + page))
  var game = Game(Pad { ..tight, allowance: 5, mazes })
  found = shortest_finish(game)
  expect found?.size == fewest_by_trying_everything(game)
  game.replay(found else return)
  expect game.phase() == :finished
}

// `fewest` is the best score that's still possible, and `last_hope` is how many strokes had been
// made when the pad could last be finished.
fn check_hint(game: Game, fewest: Int?, last_hope: Size) {
  found = shortest_finish(game)
  expect found.map(rest => game.strokes.size + rest.size) == fewest
  if found is some(rest) {
    var ended = copy game
    ended.replay(rest)
    expect ended.phase() == :finished and ended.strokes.size == fewest
    expect hint(game) == rest.first().map(move => Hint.play(move))
  } else {
    expect hint(game) == :go_back(last_hope)
  }
}

// Checks the hint here and after every way of playing on. It returns how many of those positions
// were partway through a dented page, with the pad still there to be won.
fn check_hints_from(take game: Game, last_hope: Size) -> Int {
  fewest = fewest_by_trying_everything(game)
  check_hint(game, fewest, last_hope)
  is_under_way = game.page > 0 and game.phase() == :drawing and fewest is not none
  if game.tear() { check_hint(game, fewest, last_hope) }
  game.shade()

  var count = if is_under_way { 1 } else { 0 }
  for move in moves("urdlURDL") {
    var next = copy game
    if next.draw(move) {
      count += check_hints_from(next, if fewest is none { last_hope } else { game.strokes.size })
    }
  }

  count
}

test "hints agree with trying every move, in every position of some small pads" {
  set_time_limit(120s)
  var under_way = 0
  for seed in 0..40 {
    mazes = List.filled_by(3, page => small_maze(seed * 3 + page))
    under_way += check_hints_from(Game(Pad { ..tight, allowance: 5, mazes }), 0)
  }

  // Pads that could never be won would show very little.
  expect under_way > 500
}

test "hints lead through each real pad, and are right however its last five strokes are spent" {
  set_time_limit(120s)
  var game = Game(pads[each(0..pads.size)])
  for _ in 0..game.pad.fewest {
    if game.strokes_left() == 5 { _ = check_hints_from(game, game.strokes.size) }
    some(:play(move)) = hint(game) else panic("the hints gave up on {game.pad.title}")
    game.replay([move])
  }

  expect game.phase() == :finished
}
