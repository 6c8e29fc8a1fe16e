import ./dents { Pressure }
import ./game { Game, Move }
import ./grid { Direction }
import ./maze { Maze }
import ./solver { shortest_finish }

test "each pad can be finished, and its fewest strokes really are the fewest" {
  set_time_limit(120s)
  var game = Game(pads[each(0..pads.size)])
  game.replay(shortest_finish(game) else panic("{game.pad.title} can't be finished"))
  expect game.phase() == :finished and game.strokes.size == game.pad.fewest
}

// The strokes that a page takes by itself, counting no further than one past the allowance.
fn strokes_on_flat_paper(pad: Pad, maze: Maze) -> Int {
  shortest_finish(Game(Pad { ..pad, mazes: [maze] }))?.size else (pad.allowance + 1)
}

test "no pad could be finished without its dents" {
  set_time_limit(120s)
  pad = pads[each(0..pads.size)]
  expect pad.mazes.sum(maze => strokes_on_flat_paper(pad, maze)) > pad.allowance
}

fn can_finish_with_only(pressure: Pressure, take game: Game) -> Bool {
  if game.phase() == :finished { return true }
  game.tear()
  game.shade()
  if game.strokes_left() < game.pad.mazes.size - game.page { return false }
  Direction.all.any(heading => {
    var next = copy game
    next.draw(Move { heading, pressure }) and can_finish_with_only(pressure, next)
  })
}

test "the second pad needs a hard stroke, and from the fourth on they need both pressures" {
  set_time_limit(120s)
  index = each(0..pads.size)
  expect can_finish_with_only(:light, Game(pads[index])) == (index is 0 | 2)
  expect can_finish_with_only(:hard, Game(pads[index])) == (index < 3)
}

// Progress is saved under a pad's title.
expect Set.of(pads.map(pad => pad.title)).size == pads.size
