// Searches for ways to finish a pad. Hints come from here, and the tests check each pad with it.
import ./dents { Stroke, dents_on }
import ./game { Game, Move, Pad, move_of }
import ./grid { Cell, Direction, Step }
import ./slide { Sheet }

// `go_back` holds how many strokes can stay drawn.
pub type Hint = play(Move) | go_back(Size)

// It's none once the pad is finished.
pub fn hint(game: Game) -> Hint? {
  if shortest_finish(game) is some(moves) { return :play(try moves.first()) }

  var earlier = copy game
  earlier.undo()
  while earlier.strokes.size > 0 and shortest_finish(earlier) is none { earlier.undo() }
  :go_back(earlier.strokes.size)
}

// The fewest moves that finish the pad from here, or none if the allowance doesn't cover any.
pub fn shortest_finish(game: Game) -> List<Move>? {
  for budget in 0..=game.strokes_left() {
    if finish(game.pad, game.strokes, game.page, game.pencil(), budget) is some(strokes) {
      return strokes[game.strokes.size..].map(move_of)
    }
  }

  none
}

// Pressure makes no difference on a stroke's own page. So this finds a page's routes first, and
// only tries the pressures of those that reach the ring.
fn finish(pad: Pad, drawn: [Stroke], page: Int, from: Cell, budget: Int) -> List<Stroke>? {
  pages_below = pad.mazes.size - page - 1
  sheet = Sheet { maze: pad.mazes[page], dents: dents_on(page, drawn) }

  // Each page below needs at least one stroke.
  for route in routes(sheet, page, from, budget - pages_below) {
    if pages_below == 0 { return drawn + route }
    next_start = pad.mazes[page + 1].start
    for choice in 0..(1 << route.size) {
      strokes = drawn + with_pressures(route, choice)
      found = finish(pad, strokes, page + 1, next_start, budget - route.size)
      if found is not none { return found }
    }
  }

  none
}

// Every way to the ring in `limit` strokes or fewer. Those that double back count too, since going
// over a line again deepens its groove.
fn routes(sheet: Sheet, page: Int, from: Cell, limit: Int) -> List<List<Stroke>> {
  if from == sheet.maze.ring { return [[]] }
  if limit <= 0 { return [] }

  var found = List<List<Stroke>>()
  for heading in Direction.all {
    path = sheet.slide(Step { from, heading })
    if path.is_empty() { continue }
    stroke = Stroke { page, pressure: :light, path }
    for rest in routes(sheet, page, stroke.end(), limit - 1) { found.push([stroke] + rest) }
  }

  found
}

// Each bit of `choice` makes one stroke hard.
fn with_pressures(take route: List<Stroke>, choice: Int) -> List<Stroke> {
  for i in 0..route.size {
    if ((choice >> i) & 1) == 1 { route[i].pressure = :hard }
  }

  route
}
