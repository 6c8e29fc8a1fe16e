// A game, and the strokes that have been taken back from it. Those are kept beside the game and not
// in it, so dents, the allowance, scores and hints know nothing of them.
import json { Json }
import ./dents { Stroke, dents_on }
import ./game {
  Game, Move, end_alike, move_of, next_stroke_is_on_page_to_solve, solves,
  top_sheet_follows_last_stroke,
}
import ./grid { Cell, Direction, Step }
import ./slide { Sheet }

part redo, switching, proofs/attempt

// `end` is where it ended when it was last drawn.
pub data KeptStroke { page: Int, move: Move, end: Cell }
pub KeptStroke is Json

fn keep(stroke: Stroke) -> KeptStroke {
  claim result.page == stroke.page and result.end == stroke.end()
  claim result.move.heading == stroke.path[0].heading and result.move.pressure == stroke.pressure

  KeptStroke { page: stroke.page, move: move_of(stroke), end: stroke.end() }
}

pub type Attempt { pub readonly game: Game, pub readonly kept: List<KeptStroke> = [] }
  // Strokes are kept only for the days that are still to be done, and day by day.
  claim every stroke in @kept {
    @game.page <= stroke.page < @game.pad.mazes.size
      and not solves(stroke.page, @game.pad.mazes[stroke.page], @game.strokes)
  }
  claim every i, stroke in @kept {
    every j in 0..i { @kept[j].page <= stroke.page }
  }

// A save may hold anything, so strokes are left out if their day is done or isn't in the pad.
pub fn Attempt.new(game: Game, saved: [KeptStroke] = []) -> Attempt {
  claim identical(result.game, game)
  claim if saved.is_empty() { result.kept.is_empty() }

  // Nothing is lost from what was really kept for these strokes.
  claim every real: Attempt {
    if is_same_drawing(real.game, game) and real.kept == saved { result.kept == saved }
  }

  first_page = game.page_to_solve()
  kept = saved.filter(stroke => first_page <= stroke.page < game.pad.mazes.size)

  Attempt { game, kept: kept.sorted_by(stroke => stroke.page) }
}

spec fn is_same_drawing(a: Game, b: Game) -> Bool {
  identical(a.pad, b.pad) and a.strokes == b.strokes
}

spec fn kept_on(page: Int, kept: [KeptStroke]) -> [KeptStroke] {
  kept.filter(stroke => stroke.page == page)
}

// Returns whether a stroke was made.
pub fn Attempt.draw(edit self, move: Move) -> ignorable Bool {
  spec today = old @game.page
  spec kept_today = kept_on(today, old @kept)

  // The game goes as it would with nothing kept, and a push into a wall drops nothing.
  claim if old @game.preview(move) is some(stroke) {
    result and @game.strokes == old @game.strokes + [stroke]
  } else {
    not result and identical(self, old self)
  }

  claim identical(@game.pad, old @game.pad)

  // A stroke replaces the day's next kept one if it goes the same way. If it goes another, or
  // reaches the ring, it drops them all.
  claim if result {
    if kept_today.first()?.move.heading == move.heading and @game.pencil() != @game.maze().ring {
      kept_on(today, @kept) == kept_today[1..]
    } else {
      kept_on(today, @kept).is_empty()
    }
  }

  // It never costs the player another day's strokes.
  claim @kept.filter(it => it.page != today) == (old @kept).filter(it => it.page != today)

  if not @game.draw(move) { return false }
  page = @game.page
  follows = @kept.first() is some(next) and next.page == page and next.move.heading == move.heading
  if follows and not @game.is_page_solved() {
    _ = @kept.remove(0)
  } else {
    @kept.retain(stroke => stroke.page != page)
  }

  true
}

pub fn Attempt.tear(edit self) {
  claim @kept == old @kept and @game.strokes == old @game.strokes

  @game.tear()
}

pub fn Attempt.shade(edit self) {
  claim @kept == old @kept and @game.strokes == old @game.strokes

  @game.shade()
}

// Takes back strokes until only `count` are left, and keeps them.
pub fn Attempt.rewind(edit self, count: Size) {
  spec staying = min(count, old @game.strokes.size)
  claim @game.strokes == (old @game.strokes)[..staying] and identical(@game.pad, old @game.pad)
  claim @kept == (old @game.strokes)[staying..].map(keep) + old @kept

  if count >= @game.strokes.size { return }
  @kept = @game.strokes[count..].map(keep) + @kept
  @game.rewind(count)
}

pub fn Attempt.is_blank(self) -> Bool { @game.strokes.is_empty() and @kept.is_empty() }

pub fn Attempt.start_again(edit self) {
  claim @game.strokes.is_empty() and @kept.is_empty()

  @kept.clear()
  @game.rewind(0)
}
