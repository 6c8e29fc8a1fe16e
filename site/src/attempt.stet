// A game, and the strokes that have been taken back from it. Those are kept beside the game and not
// in it, so dents, the allowance, scores and hints know nothing of them.
import json { Json }
import ./dents { Stroke, dents_on }
import ./game { Game, Move, move_of, next_stroke_is_on_page_to_solve, solves }
import ./grid { Cell, Step }
import ./slide { Sheet }

// `end` is where it ended when it was last drawn.
pub data KeptStroke { page: Int, move: Move, end: Cell }
pub KeptStroke is Json

fn keep(stroke: Stroke) -> KeptStroke {
  claim result.page == stroke.page and result.end == stroke.end()
  claim result.move.heading == stroke.path[0].heading and result.move.pressure == stroke.pressure

  KeptStroke { page: stroke.page, move: move_of(stroke), end: stroke.end() }
}

pub type Attempt { pub readonly game: Game, pub readonly kept: List<KeptStroke> = [] }
  // Strokes are kept only for the days that are still to be done, and day by day.
  claim every stroke in @kept {
    @game.page <= stroke.page < @game.pad.mazes.size
      and not solves(stroke.page, @game.pad.mazes[stroke.page], @game.strokes)
  }
  claim every i, stroke in @kept {
    every j in 0..i { @kept[j].page <= stroke.page }
  }

// A save may hold anything, so strokes are left out if their day is done or isn't in the pad.
pub fn Attempt.new(game: Game, saved: [KeptStroke] = []) -> Attempt {
  claim identical(result.game, game)
  claim if saved.is_empty() { result.kept.is_empty() }

  // Nothing is lost from what was really kept for these strokes.
  claim every real: Attempt {
    if is_same_drawing(real.game, game) and real.kept == saved { result.kept == saved }
  }

  first_page = game.page_to_solve()
  kept = saved.filter(stroke => first_page <= stroke.page < game.pad.mazes.size)

  Attempt { game, kept: kept.sorted_by(stroke => stroke.page) }
}

spec fn is_same_drawing(a: Game, b: Game) -> Bool {
  identical(a.pad, b.pad) and a.strokes == b.strokes
}

spec fn kept_on(page: Int, kept: [KeptStroke]) -> [KeptStroke] {
  kept.filter(stroke => stroke.page == page)
}

// Returns whether a stroke was made.
pub fn Attempt.draw(edit self, move: Move) -> ignorable Bool {
  spec today = old @game.page
  spec waiting = kept_on(today, old @kept)

  // The game goes as it would with nothing kept, and a push into a wall drops nothing.
  claim if old @game.preview(move) is some(stroke) {
    result and @game.strokes == old @game.strokes + [stroke]
  } else {
    not result and identical(self, old self)
  }

  claim identical(@game.pad, old @game.pad)

  // A stroke replaces the day's next kept one if it goes the same way. If it goes another, or
  // reaches the ring, it drops them all.
  claim if result {
    if waiting.first()?.move.heading == move.heading and @game.pencil() != @game.maze().goal {
      kept_on(today, @kept) == waiting[1..]
    } else {
      kept_on(today, @kept).is_empty()
    }
  }

  // It never costs the player another day's strokes.
  claim @kept.filter(it => it.page != today) == (old @kept).filter(it => it.page != today)

  if not @game.draw(move) { return false }
  page = @game.page
  follows = @kept.first() is some(next) and next.page == page and next.move.heading == move.heading
  if follows and not @game.is_page_solved() {
    _ = @kept.remove(0)
  } else {
    @kept.retain(stroke => stroke.page != page)
  }

  true
}

pub fn Attempt.tear(edit self) {
  claim @kept == old @kept and @game.strokes == old @game.strokes

  @game.tear()
}

pub fn Attempt.shade(edit self) {
  claim @kept == old @kept and @game.strokes == old @game.strokes

  @game.shade()
}

// Takes back strokes until only `count` are left, and keeps them.
pub fn Attempt.rewind(edit self, count: Size) {
  spec staying = min(count, old @game.strokes.size)
  claim @game.strokes == (old @game.strokes)[..staying] and identical(@game.pad, old @game.pad)
  claim @kept == (old @game.strokes)[staying..].map(keep) + old @kept

  if count >= @game.strokes.size { return }
  @kept = @game.strokes[count..].map(keep) + @kept
  @game.rewind(count)
}

pub fn Attempt.is_blank(self) -> Bool { @game.strokes.is_empty() and @kept.is_empty() }

pub fn Attempt.start_again(edit self) {
  claim @game.strokes.is_empty() and @kept.is_empty()

  @kept.clear()
  @game.rewind(0)
}

// The stroke that Redo would push, or none if it's disabled.
pub fn Attempt.next_to_redo(self) -> KeptStroke? {
  claim match @game.phase() {
    :drawing | :unshaded => result == kept_on(@game.page, @kept).first()
    :page_solved => result == kept_on(@game.page + 1, @kept).first()
    :out_of_strokes | :finished => result is none
  }

  next = try @kept.first()
  if next.page == @game.page_to_solve() and @game.strokes_left() > 0 { next } else { none }
}

// How a kept stroke failed to go as it did last time. Only a switch stops short of the ring.
pub type Snag = blocked | ended_elsewhere | short_of_ring

// Pushes the next kept stroke, and tears and shades on the way.
fn Attempt.redo(edit self) -> Snag? {
  claim identical(@game.pad, old @game.pad)
  claim if old @next_to_redo() is some(next) {
    is_redone(next, old self, self, result)
  } else {
    result is none and identical(self, old self)
  }

  next = @next_to_redo() else return none
  @tear()
  @shade()
  if not @draw(next.move) { return :blocked }
  if @game.pencil() == next.end { none } else { :ended_elsewhere }
}

// It's pushed from where the pencil now is, at its own pressure, and today's dents steer it.
spec fn is_redone(next: KeptStroke, before: Attempt, after: Attempt, snag: Snag?) -> Bool {
  sheet = Sheet {
    maze: before.game.pad.mazes[next.page],
    dents: dents_on(next.page, before.game.strokes),
  }

  from = if next.page == before.game.page { before.game.pencil() } else { sheet.maze.start }
  push = Step { from, heading: next.move.heading }
  if not sheet.maze.allows(push) {
    return snag == :blocked
      and after.game.strokes == before.game.strokes
      and after.kept == before.kept
  }

  made = after.game.strokes.last() else return false
  after.game.strokes == before.game.strokes + [made]
    and made.page == next.page
    and made.pressure == next.move.pressure
    and made.path == sheet.slide(push)
    and (if made.end() == next.end { snag is none } else { snag == :ended_elsewhere })
    and if made.end() == sheet.maze.goal {
      after.kept == before.kept.filter(it => it.page != next.page)
    } else {
      after.kept == before.kept[1..]
    }
}

// Redoes the first `count` kept strokes, or as far as the first snag.
pub fn Attempt.redo_first(edit self, count: Size) -> Snag? {
  claim terminates

  // It goes no further than it's asked, and stops short only for a reason.
  claim @game.strokes.size <= old @game.strokes.size + count
  claim if result is none {
    @kept.size <= old @kept.size - count or @next_to_redo() is none
  }

  // Strokes that were taken back, with nothing changed since, come back just as they were.
  claim every earlier: Attempt {
    if was_taken_back(old self, earlier)
        and old @game.strokes.size + count <= earlier.game.strokes.size {
      result is none
        and was_taken_back(self, earlier)
        and @game.strokes.size == old @game.strokes.size + count
    }
  }

  beyond = @kept.size - count
  while @kept.size > beyond and @next_to_redo() is not none {
    decreases @kept.size
    invariant @game.strokes.size + max(@kept.size, beyond)
      <= old @game.strokes.size + old @kept.size
    invariant every earlier: Attempt {
      if was_taken_back(old self, earlier)
          and old @game.strokes.size + count <= earlier.game.strokes.size {
        was_taken_back(self, earlier) and @kept.size >= beyond
      }
    }

    spec before = self
    snag = @redo()
    prove every earlier: Attempt {
      if is_short_of(before, earlier) {
        snag is none
          and was_taken_back(self, earlier)
          and @game.strokes.size == before.game.strokes.size + 1
      }
    } by {
      next_to_redo_was_next(before, earlier)
      redo_retraces(before, self, snag, earlier)
    }

    if snag is not none { return snag }
  }

  none
}

// Whether `now` is `earlier` with none or more of its last strokes taken back.
spec fn was_taken_back(now: Attempt, earlier: Attempt) -> Bool {
  staying = now.game.strokes.size
  identical(now.game.pad, earlier.game.pad)
    and staying <= earlier.game.strokes.size
    and now.game.strokes == earlier.game.strokes[..staying]
    and now.kept == earlier.game.strokes[staying..].map(keep) + earlier.kept
}

spec fn is_short_of(now: Attempt, earlier: Attempt) -> Bool {
  was_taken_back(now, earlier) and now.game.strokes.size < earlier.game.strokes.size
}

proof fn next_to_redo_was_next(now: Attempt, earlier: Attempt) {
  require is_short_of(now, earlier)
  claim now.next_to_redo() == keep(earlier.game.strokes[now.game.strokes.size])

  next_stroke_is_on_page_to_solve(now.game, earlier.game)
}

// The pencil and the dents are as they were, so the stroke goes as it did.
proof fn redo_retraces(before: Attempt, after: Attempt, snag: Snag?, earlier: Attempt) {
  require is_short_of(before, earlier) and identical(after.game.pad, before.game.pad)

  spec at = before.game.strokes.size
  spec stroke = earlier.game.strokes[at]

  require is_redone(keep(stroke), before, after, snag)

  claim snag is none and was_taken_back(after, earlier) and after.game.strokes.size == at + 1

  next_stroke_is_on_page_to_solve(before.game, earlier.game)
  prove stroke.path[0].from
    == if stroke.page == before.game.page {
      before.game.pencil()
    } else {
      before.game.pad.mazes[stroke.page].start
    }

  prove after.game.strokes == before.game.strokes + [stroke]
  prove before.kept[1..] == earlier.game.strokes[at + 1..].map(keep) + earlier.kept

  // Reaching the ring drops nothing, since all that came after it belongs to later days.
  prove if stroke.end() == before.game.pad.mazes[stroke.page].goal {
    every later in earlier.game.strokes[at + 1..] { later.page > stroke.page }
  }

  prove if stroke.end() == before.game.pad.mazes[stroke.page].goal {
    every later in earlier.kept { later.page > stroke.page }
  }

  prove if stroke.end() == before.game.pad.mazes[stroke.page].goal {
    every later in before.kept[1..] { later.page > stroke.page }
  }

  prove after.kept == before.kept[1..]
}

// Taking back any number of strokes, and then redoing as many, loses nothing. The dents are worked
// out from the strokes, so they're the same too.
pub proof fn redoing_restores(before: Attempt, count: Size) {
  require count <= before.game.strokes.size
  claim if there_and_back(before, count) returns after {
    after.game.strokes == before.game.strokes and after.kept == before.kept
  }
}

fn there_and_back(take attempt: Attempt, count: Size) -> Attempt {
  attempt.rewind(attempt.game.strokes.size - count)
  _ = attempt.redo_first(count)
  attempt
}

// Draws a stroke again at the other pressure, and redoes those that were drawn after it, as far as
// the first snag.
pub fn Attempt.switch_pressure(edit self, index: Size) -> Snag? {
  require index < @game.strokes.size

  before = copy @game
  @rewind(index)
  @kept[0].move.pressure = @kept[0].move.pressure.other()
  while @game.strokes.size < before.strokes.size {
    @tear()
    @shade()
    if @would_redo_drop_strokes() { return :short_of_ring }
    if @redo() is some(snag) { return snag }
  }

  // The player may have gone on to a sheet that has no strokes yet.
  if @game.page < before.page { @tear() }
  if not before.needs_shading { @shade() }
  none
}

// Whether the next kept stroke would reach the top sheet's ring, with more of that day's behind it.
fn Attempt.would_redo_drop_strokes(self) -> Bool {
  [next, following, ..] = @kept else return false
  following.page == next.page and @game.preview(next.move)?.end() == @game.maze().goal
}
