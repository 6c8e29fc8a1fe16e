// One try at a pad: the strokes so far, and the sheet that's on top.
import json { Json }
import ./dents { Pressure, Stroke, dent_from, dents_on }
import ./grid { Cell, Direction, Edge, Step }
import ./maze { Maze }
import ./slide { Sheet }

// `fewest` is the smallest number of strokes that can finish the pad.
pub data Pad { title: Text, note: Text, allowance: Size, fewest: Size, mazes: List<Maze> }
  where mazes.size > 0

// What the player chooses for a stroke.
pub data Move { heading: Direction, pressure: Pressure }
pub Move is Json

pub fn move_of(stroke: Stroke) -> Move {
  Move { heading: stroke.path[0].heading, pressure: stroke.pressure }
}

pub type Phase = unshaded | drawing | page_solved | out_of_strokes | finished

pub type Game {
  pub readonly pad: Pad,
  pub readonly strokes: List<Stroke> = [],
  pub readonly page: Int = 0,
  // The first page has nothing above it, so it needs no shading.
  pub readonly needs_shading: Bool = false,
}
  // Every page draws on the one allowance.
  claim @strokes.size <= @pad.allowance
  claim 0 <= @page < @pad.mazes.size
  // No sheet is skipped: a stroke had reached each one's ring before any below it came to the top.
  claim solves_all_above(@page, @pad, @strokes)
  claim every i, stroke in @strokes {
    0 <= stroke.page < @pad.mazes.size and solves_all_above(stroke.page, @pad, @strokes[..i])
  }
  // The pencil is never lifted: a stroke starts where the last one ended, or at its page's start.
  claim every i, stroke in @strokes {
    if i > 0 and @strokes[i - 1].page == stroke.page {
      stroke.path[0].from == @strokes[i - 1].end()
    } else {
      stroke.path[0].from == @pad.mazes[stroke.page].start
    }
  }
  // Each stroke went where its page's walls, and the dents of the strokes before it, steered it.
  claim every i, stroke in @strokes { was_steered(stroke, @pad, @strokes[..i]) }
  // None was pushed into a wall.
  claim every stroke in @strokes { @pad.mazes[stroke.page].allows(stroke.path[0]) }
  // Pages are drawn on in order, and never one that's still under the top sheet.
  claim every i, stroke in @strokes {
    stroke.page <= @page and (every j in 0..i { @strokes[j].page <= stroke.page })
  }
  // Nothing more is drawn on a page once its ring has been reached.
  claim every i, stroke in @strokes {
    every j in 0..i {
      if @strokes[j].page == stroke.page { @strokes[j].end() != @pad.mazes[stroke.page].ring }
    }
  }
  // A sheet is shaded before it's drawn on.
  claim if @needs_shading {
    @page > 0 and (every stroke in @strokes { stroke.page < @page })
  }
  // A sheet is torn off only by a player who has a stroke left for the next.
  claim if @strokes.last() is some(last) and last.page < @page { @strokes.size < @pad.allowance }

spec fn solves_all_above(page: Int, pad: Pad, strokes: [Stroke]) -> Bool {
  every above, maze in pad.mazes {
    if above < page { solves(above, maze, strokes) }
  }
}

pub spec fn solves(page: Int, maze: Maze, strokes: [Stroke]) -> Bool {
  any stroke in strokes { stroke.page == page and stroke.end() == maze.ring }
}

spec fn was_steered(stroke: Stroke, pad: Pad, before: [Stroke]) -> Bool {
  sheet = Sheet { maze: pad.mazes[stroke.page], dents: dents_on(stroke.page, before) }
  stroke.path == sheet.slide(stroke.path[0])
}

pub fn Game.new(pad: Pad) -> Game {
  claim identical(result.pad, pad) and result.strokes.is_empty()
  claim result.page == 0 and not result.needs_shading

  Game { pad }
}

pub fn Game.maze(self) -> read Maze { @pad.mazes[@page] }

pub fn Game.sheet(self, page: Int) -> Sheet {
  claim identical(result.maze, @pad.mazes[page])
  claim identical(result.dents, dents_on(page, @strokes))

  Sheet { maze: @pad.mazes[page], dents: dents_on(page, @strokes) }
}

pub fn Game.pencil(self) -> Cell {
  // It's at the page's start until that's drawn on, and then at the end of the latest stroke.
  claim if (every stroke in @strokes { stroke.page != @page }) {
    result == @pad.mazes[@page].start
  } else {
    result == @strokes[@strokes.size - 1].end()
  }

  if @strokes.last() is some(last) and last.page == @page { last.end() } else { @maze().start }
}

pub fn Game.strokes_left(self) -> Int { @pad.allowance - @strokes.size }

// Whether the top sheet's ring has been reached.
pub fn Game.is_page_solved(self) -> Bool {
  claim result == solves(@page, @pad.mazes[@page], @strokes)

  @strokes.last() is some(last) and last.page == @page and last.end() == @maze().ring
}

// The first page whose ring hasn't been reached. On a finished pad, it's one past the last.
pub fn Game.page_to_solve(self) -> Int {
  claim solves_all_above(result, @pad, @strokes)
  claim if result < @pad.mazes.size { not solves(result, @pad.mazes[result], @strokes) }

  if @is_page_solved() { @page + 1 } else { @page }
}

pub fn Game.phase(self) -> Phase {
  spec is_pad_solved = solves_all_above(@pad.mazes.size, @pad, @strokes)
  spec is_page_solved = solves(@page, @pad.mazes[@page], @strokes)
  spec has_strokes = @strokes.size < @pad.allowance

  // Reaching every ring finishes the pad, even with the last stroke of the allowance.
  claim (result == :finished) == is_pad_solved
  claim (result == :out_of_strokes) == (not is_pad_solved and not has_strokes)

  // Until then, a player who has strokes left can always tear, shade or draw.
  claim (result == :page_solved) == (has_strokes and is_page_solved and not is_pad_solved)
  claim (result == :unshaded) == (has_strokes and @needs_shading)
  claim (result == :drawing) == (has_strokes and not is_page_solved and not @needs_shading)

  is_solved = @is_page_solved()
  if is_solved and @page == @pad.mazes.size - 1 { return :finished }
  if @strokes_left() == 0 { return :out_of_strokes }
  if is_solved { return :page_solved }
  if @needs_shading { :unshaded } else { :drawing }
}

// The stroke that a move would make now, or none if it can't be made.
pub fn Game.preview(self, move: Move) -> Stroke? {
  spec push = Step { from: @pencil(), heading: move.heading }
  claim (result is not none) == (@phase() == :drawing and @pad.mazes[@page].allows(push))
  claim if result is some(stroke) {
    stroke.page == @page
      and stroke.pressure == move.pressure
      and stroke.path == @sheet(@page).slide(push)
  }

  if @phase() != :drawing { return none }
  path = @sheet(@page).slide(Step { from: @pencil(), heading: move.heading })
  if path.is_empty() { return none }
  Stroke { page: @page, pressure: move.pressure, path }
}

// Returns whether a stroke was made. A push into a wall costs nothing.
pub fn Game.draw(edit self, move: Move) -> ignorable Bool {
  spec push = Step { from: old @pencil(), heading: move.heading }
  claim result == (old @phase() == :drawing and @pad.mazes[@page].allows(push))
  claim identical(@pad, old @pad) and @page == old @page
  claim if not result { identical(self, old self) }
  claim if result {
    @strokes.size == old @strokes.size + 1
      and @strokes[..@strokes.size - 1] == old @strokes
      and @strokes.last() == old @preview(move)
  }

  @strokes.push(@preview(move) else return false)
  true
}

pub fn Game.tear(edit self) -> ignorable Bool {
  claim result == (old @phase() == :page_solved)
  claim if result { @page == old @page + 1 and @needs_shading } else { identical(self, old self) }
  claim @strokes == old @strokes and identical(@pad, old @pad)

  if @phase() != :page_solved { return false }
  @page += 1
  @needs_shading = true
  true
}

pub fn Game.shade(edit self) {
  claim not @needs_shading
  claim @strokes == old @strokes and @page == old @page and identical(@pad, old @pad)

  @needs_shading = false
}

// Takes back the last stroke. If its sheet has been torn off, that goes back on the pad.
pub fn Game.undo(edit self) {
  claim if old @strokes.last() is some(undone) {
    @strokes + [undone] == old @strokes and @page == undone.page
  } else {
    identical(self, old self)
  }

  // The player can draw again at once, from where that stroke began.
  claim if old @strokes.last() is some(undone) {
    @phase() == :drawing and @pencil() == undone.path[0].from and identical(@pad, old @pad)
  }

  // Its dents go from every page, and all the other dents stay.
  claim if old @strokes.last() is some(undone) {
    every page in 0..@pad.mazes.size {
      every edge: Edge {
        dents_on(page, @strokes).depth(edge)
          == dents_on(page, old @strokes).depth(edge) - dent_from(undone, page, edge)
      }
    }
  }

  last = @strokes.pop() else return
  @page = last.page
  @needs_shading = false
}

// Takes back strokes until only `count` are left.
pub fn Game.rewind(edit self, count: Size) {
  claim @strokes == (old @strokes)[..min(count, old @strokes.size)]
  claim if (old @strokes).get(count) is some(first_undone) {
    @page == first_undone.page and @phase() == :drawing and identical(@pad, old @pad)
  } else {
    identical(self, old self)
  }

  while @strokes.size > count { @undo() }
}

// Makes each move in turn, and tears and shades on the way. It stops at one that can't be made.
pub fn Game.replay(edit self, moves: [Move]) {
  claim identical(@pad, old @pad)

  // On a fresh pad, the moves of any game make just that game's strokes again.
  claim every played: Game {
    if (old @strokes).is_empty() and are_moves_of(played, old @pad, moves) {
      @strokes == played.strokes
    }
  }

  for at, move in moves {
    invariant every played: Game {
      if (old @strokes).is_empty() and are_moves_of(played, old @pad, moves) {
        @strokes == played.strokes[..at]
      }
    }

    @tear()
    @shade()
    prove every played: Game {
      if (old @strokes).is_empty() and are_moves_of(played, old @pad, moves) {
        is_about_to_make(self, played.strokes[at])
      }
    } by {
      retraces(self, played)
    }

    if not @draw(move) { return }
  }
}

spec fn are_moves_of(game: Game, pad: Pad, moves: [Move]) -> Bool {
  identical(game.pad, pad) and moves == game.strokes.map(move_of)
}

spec fn is_about_to_make(game: Game, stroke: Stroke) -> Bool {
  game.phase() == :drawing and game.page == stroke.page and game.pencil() == stroke.path[0].from
}

// A game that has made the first strokes of another is in the right place for the next one.
proof fn retraces(game: Game, played: Game) {
  require identical(game.pad, played.pad) and game.strokes.size < played.strokes.size
  require game.strokes == played.strokes[..game.strokes.size]
  require game.phase() != :page_solved and not game.needs_shading
  claim is_about_to_make(game, played.strokes[game.strokes.size])
}

// Whether the first `count` strokes of each game end in the same cells of the same pages.
pub spec fn end_alike(a: Game, b: Game, count: Int) -> Bool {
  every i in 0..count {
    a.strokes[i].page == b.strokes[i].page and a.strokes[i].end() == b.strokes[i].end()
  }
}

// Which page comes next depends on where the strokes ended, and not on how they got there.
pub proof fn next_stroke_is_on_page_to_solve(game: Game, played: Game) {
  require identical(game.pad, played.pad) and game.strokes.size < played.strokes.size
  require end_alike(game, played, game.strokes.size)

  spec next = played.strokes[game.strokes.size]
  claim next.page == game.page_to_solve()

  prove solves_all_above(next.page, game.pad, game.strokes)
}

// A game is on the page of its last stroke, unless the player has torn that off.
pub proof fn top_sheet_follows_last_stroke(game: Game) {
  require game.strokes.size > 0

  spec last = game.strokes[game.strokes.size - 1]
  claim if game.page == last.page {
    not game.needs_shading
  } else {
    game.page == last.page + 1
      and last.end() == game.pad.mazes[last.page].ring
      and game.strokes.size < game.pad.allowance
  }

  prove if game.page > last.page {
    solves(game.page - 1, game.pad.mazes[game.page - 1], game.strokes)
  }
}
