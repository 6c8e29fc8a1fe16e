// A game, and the strokes that have been taken back from it. Those are kept beside the game and not
// in it, so dents, the allowance, scores and hints know nothing of them.
import json { Json }
import ./dents { Stroke, dents_on }
import ./game {
  Game, Move, end_alike, goes_on_to_same_page, move_of, next_stroke_is_on_page_to_solve, solves,
  top_sheet_follows_last_stroke,
}
import ./grid { Cell, Direction, Step }
import ./slide { Sheet }

// `end` is where it ended when it was last drawn.
pub data KeptStroke { page: Int, move: Move, end: Cell }
pub KeptStroke is Json

fn keep(stroke: Stroke) -> KeptStroke {
  claim result.page == stroke.page and result.end == stroke.end()
  claim result.move.heading == stroke.path[0].heading and result.move.pressure == stroke.pressure

  KeptStroke { page: stroke.page, move: move_of(stroke), end: stroke.end() }
}

pub type Attempt { pub readonly game: Game, pub readonly kept: List<KeptStroke> = [] }
  // Strokes are kept only for the days that are still to be done, and day by day.
  claim every stroke in @kept {
    @game.page <= stroke.page < @game.pad.mazes.size
      and not solves(stroke.page, @game.pad.mazes[stroke.page], @game.strokes)
  }
  claim every i, stroke in @kept {
    every j in 0..i { @kept[j].page <= stroke.page }
  }

// A save may hold anything, so strokes are left out if their day is done or isn't in the pad.
pub fn Attempt.new(game: Game, saved: [KeptStroke] = []) -> Attempt {
  claim identical(result.game, game)
  claim if saved.is_empty() { result.kept.is_empty() }

  // Nothing is lost from what was really kept for these strokes.
  claim every real: Attempt {
    if is_same_drawing(real.game, game) and real.kept == saved { result.kept == saved }
  }

  first_page = game.page_to_solve()
  kept = saved.filter(stroke => first_page <= stroke.page < game.pad.mazes.size)

  Attempt { game, kept: kept.sorted_by(stroke => stroke.page) }
}

spec fn is_same_drawing(a: Game, b: Game) -> Bool {
  identical(a.pad, b.pad) and a.strokes == b.strokes
}

spec fn kept_on(page: Int, kept: [KeptStroke]) -> [KeptStroke] {
  kept.filter(stroke => stroke.page == page)
}

// Returns whether a stroke was made.
pub fn Attempt.draw(edit self, move: Move) -> ignorable Bool {
  spec today = old @game.page
  spec kept_today = kept_on(today, old @kept)

  // The game goes as it would with nothing kept, and a push into a wall drops nothing.
  claim if old @game.preview(move) is some(stroke) {
    result and @game.strokes == old @game.strokes + [stroke]
  } else {
    not result and identical(self, old self)
  }

  claim identical(@game.pad, old @game.pad)

  // A stroke replaces the day's next kept one if it goes the same way. If it goes another, or
  // reaches the ring, it drops them all.
  claim if result {
    if kept_today.first()?.move.heading == move.heading and @game.pencil() != @game.maze().ring {
      kept_on(today, @kept) == kept_today[1..]
    } else {
      kept_on(today, @kept).is_empty()
    }
  }

  // It never costs the player another day's strokes.
  claim @kept.filter(it => it.page != today) == (old @kept).filter(it => it.page != today)

  if not @game.draw(move) { return false }
  page = @game.page
  follows = @kept.first() is some(next) and next.page == page and next.move.heading == move.heading
  if follows and not @game.is_page_solved() {
    _ = @kept.remove(0)
  } else {
    @kept.retain(stroke => stroke.page != page)
  }

  true
}

pub fn Attempt.tear(edit self) {
  claim @kept == old @kept and @game.strokes == old @game.strokes

  @game.tear()
}

pub fn Attempt.shade(edit self) {
  claim @kept == old @kept and @game.strokes == old @game.strokes

  @game.shade()
}

// Takes back strokes until only `count` are left, and keeps them.
pub fn Attempt.rewind(edit self, count: Size) {
  spec staying = min(count, old @game.strokes.size)
  claim @game.strokes == (old @game.strokes)[..staying] and identical(@game.pad, old @game.pad)
  claim @kept == (old @game.strokes)[staying..].map(keep) + old @kept

  if count >= @game.strokes.size { return }
  @kept = @game.strokes[count..].map(keep) + @kept
  @game.rewind(count)
}

pub fn Attempt.is_blank(self) -> Bool { @game.strokes.is_empty() and @kept.is_empty() }

pub fn Attempt.start_again(edit self) {
  claim @game.strokes.is_empty() and @kept.is_empty()

  @kept.clear()
  @game.rewind(0)
}

// The stroke that Redo would push, or none if it's disabled.
pub fn Attempt.next_to_redo(self) -> KeptStroke? {
  claim match @game.phase() {
    :drawing | :unshaded => result == kept_on(@game.page, @kept).first()
    :page_solved => result == kept_on(@game.page + 1, @kept).first()
    :out_of_strokes | :finished => result is none
  }

  next = try @kept.first()
  if next.page == @game.page_to_solve() and @game.strokes_left() > 0 { next } else { none }
}

// How a kept stroke failed to go as it did last time. Only a switch stops short of the ring.
pub type Snag = blocked | ended_elsewhere | short_of_ring

// Pushes the next kept stroke, and tears and shades on the way.
fn Attempt.redo(edit self) -> Snag? {
  claim identical(@game.pad, old @game.pad)
  claim if old @next_to_redo() is some(next) {
    is_redone(next, old self, self, result) and @game.page == next.page
  } else {
    result is none and identical(self, old self)
  }

  next = @next_to_redo() else return none
  @tear()
  @shade()
  if not @draw(next.move) { return :blocked }
  if @game.pencil() == next.end { none } else { :ended_elsewhere }
}

// It's pushed from where the pencil now is, at its own pressure, and today's dents steer it.
spec fn is_redone(next: KeptStroke, before: Attempt, after: Attempt, snag: Snag?) -> Bool {
  sheet = Sheet {
    maze: before.game.pad.mazes[next.page],
    dents: dents_on(next.page, before.game.strokes),
  }

  from = if next.page == before.game.page { before.game.pencil() } else { sheet.maze.start }
  push = Step { from, heading: next.move.heading }
  if not sheet.maze.allows(push) {
    return snag == :blocked
      and after.game.strokes == before.game.strokes
      and after.kept == before.kept
  }

  made = after.game.strokes.last() else return false
  after.game.strokes == before.game.strokes + [made]
    and made.page == next.page
    and made.pressure == next.move.pressure
    and made.path == sheet.slide(push)
    and (if made.end() == next.end { snag is none } else { snag == :ended_elsewhere })
    and if made.end() == sheet.maze.ring {
      after.kept == before.kept.filter(it => it.page != next.page)
    } else {
      after.kept == before.kept[1..]
    }
}

// Redoes the first `count` kept strokes, or as far as the first snag.
pub fn Attempt.redo_first(edit self, count: Size) -> Snag? {
  claim terminates

  // It goes no further than it's asked, and stops short only for a reason.
  claim @game.strokes.size <= old @game.strokes.size + count
  claim if result is none {
    @kept.size <= old @kept.size - count or @next_to_redo() is none
  }

  // Strokes that were taken back, with nothing changed since, come back just as they were.
  claim every earlier: Attempt {
    if was_taken_back(old self, earlier)
        and old @game.strokes.size + count <= earlier.game.strokes.size {
      result is none
        and was_taken_back(self, earlier)
        and @game.strokes.size == old @game.strokes.size + count
    }
  }

  beyond = @kept.size - count
  while @kept.size > beyond and @next_to_redo() is not none {
    decreases @kept.size
    invariant @game.strokes.size + max(@kept.size, beyond)
      <= old @game.strokes.size + old @kept.size
    invariant every earlier: Attempt {
      if was_taken_back(old self, earlier)
          and old @game.strokes.size + count <= earlier.game.strokes.size {
        was_taken_back(self, earlier) and @kept.size >= beyond
      }
    }

    spec before = self
    snag = @redo()
    prove every earlier: Attempt {
      if is_short_of(before, earlier) {
        snag is none
          and was_taken_back(self, earlier)
          and @game.strokes.size == before.game.strokes.size + 1
      }
    } by {
      next_to_redo_was_next(before, earlier)
      redo_retraces(before, self, snag, earlier)
    }

    if snag is not none { return snag }
  }

  none
}

// Whether `now` is `earlier` with none or more of its last strokes taken back.
spec fn was_taken_back(now: Attempt, earlier: Attempt) -> Bool {
  staying = now.game.strokes.size
  identical(now.game.pad, earlier.game.pad)
    and staying <= earlier.game.strokes.size
    and now.game.strokes == earlier.game.strokes[..staying]
    and now.kept == earlier.game.strokes[staying..].map(keep) + earlier.kept
}

spec fn is_short_of(now: Attempt, earlier: Attempt) -> Bool {
  was_taken_back(now, earlier) and now.game.strokes.size < earlier.game.strokes.size
}

proof fn next_to_redo_was_next(now: Attempt, earlier: Attempt) {
  require is_short_of(now, earlier)
  claim now.next_to_redo() == keep(earlier.game.strokes[now.game.strokes.size])

  next_stroke_is_on_page_to_solve(now.game, earlier.game)
}

// The pencil and the dents are as they were, so the stroke goes as it did.
proof fn redo_retraces(before: Attempt, after: Attempt, snag: Snag?, earlier: Attempt) {
  require is_short_of(before, earlier) and identical(after.game.pad, before.game.pad)

  spec at = before.game.strokes.size
  spec stroke = earlier.game.strokes[at]

  require is_redone(keep(stroke), before, after, snag)

  claim snag is none and was_taken_back(after, earlier) and after.game.strokes.size == at + 1

  next_stroke_is_on_page_to_solve(before.game, earlier.game)
  prove stroke.path[0].from
    == if stroke.page == before.game.page {
      before.game.pencil()
    } else {
      before.game.pad.mazes[stroke.page].start
    }

  prove after.game.strokes == before.game.strokes + [stroke]
  prove before.kept[1..] == earlier.game.strokes[at + 1..].map(keep) + earlier.kept

  // Reaching the ring drops nothing, since all that came after it belongs to later days.
  prove if stroke.end() == before.game.pad.mazes[stroke.page].ring {
    every later in earlier.game.strokes[at + 1..] { later.page > stroke.page }
  }

  prove if stroke.end() == before.game.pad.mazes[stroke.page].ring {
    every later in earlier.kept { later.page > stroke.page }
  }

  prove if stroke.end() == before.game.pad.mazes[stroke.page].ring {
    every later in before.kept[1..] { later.page > stroke.page }
  }

  prove after.kept == before.kept[1..]
}

// Taking back any number of strokes, and then redoing as many, loses nothing. The dents are worked
// out from the strokes, so they're the same too.
pub proof fn redoing_restores(before: Attempt, count: Size) {
  require count <= before.game.strokes.size
  claim if there_and_back(before, count) returns after {
    after.game.strokes == before.game.strokes and after.kept == before.kept
  }
}

fn there_and_back(take attempt: Attempt, count: Size) -> Attempt {
  attempt.rewind(attempt.game.strokes.size - count)
  _ = attempt.redo_first(count)
  attempt
}

// Draws a stroke again at the other pressure, and redoes those that were drawn after it, as far as
// the first snag.
pub fn Attempt.switch_pressure(edit self, index: Size) -> Snag? {
  require index < @game.strokes.size

  claim terminates
  claim is_switched(self, old self, index)

  // It never leaves the player with less of the allowance.
  claim @game.strokes_left() >= old @game.strokes_left()

  // It stops early only for a stroke that goes differently. Otherwise the player hasn't moved.
  claim result != :blocked
  claim if result == :ended_elsewhere {
    end_alike(@game, old @game, @game.strokes.size - 1)
      and not end_alike(@game, old @game, @game.strokes.size)
      and @game.page == @game.strokes[@game.strokes.size - 1].page
  } else {
    end_alike(@game, old @game, @game.strokes.size)
  }

  claim if result == :short_of_ring {
    @game.strokes.size < old @game.strokes.size
      and @kept[0].page == @game.page
      and is_ring_early(self)
  }

  claim if result is none {
    @game.strokes.size == old @game.strokes.size
      and @game.page == old @game.page
      and @game.needs_shading == old @game.needs_shading
  }

  before = copy @game
  @redraw_at_other_pressure(index)
  while @game.strokes.size < before.strokes.size {
    decreases before.strokes.size - @game.strokes.size
    invariant is_switched(self, old self, index) and end_alike(@game, before, @game.strokes.size)
    invariant @game.page == @game.strokes[@game.strokes.size - 1].page

    @turn_to_page_to_solve()
    proof goes_on_to_same_page(@game, before)
    prove @kept[0] == keep(before.strokes[@game.strokes.size])
    prove @kept[0].page == @game.page
    if @would_redo_drop_strokes() { return :short_of_ring }
    spec ready = self
    snag = @redo()
    prove ready.next_to_redo() == ready.kept[0]
    prove is_redone(ready.kept[0], ready, self, snag)
    spec next = keep((old self).game.strokes[ready.game.strokes.size])
    prove identical(ready.kept[0], next)
    prove is_redone(next, ready, self, snag)
    proof redo_follows_switch(ready, self, snag, old self, index)
    if snag is not none { return snag }
  }

  @turn_to_sheet_of(before)
  none
}

fn Attempt.turn_to_page_to_solve(edit self) {
  proved require not @kept.is_empty() and @game.strokes.size < @game.pad.allowance

  claim @game.phase() == :drawing and @game.page == @game.page_to_solve()
  claim not @game.needs_shading
    and not solves(@game.page, @game.pad.mazes[@game.page], @game.strokes)
  claim @game.strokes == old @game.strokes
    and @kept == old @kept
    and identical(@game.pad, old @game.pad)

  prove not solves(@kept[0].page, @game.pad.mazes[@kept[0].page], @game.strokes)
  @tear()
  @shade()
}

fn Attempt.redraw_at_other_pressure(edit self, index: Size) {
  require index < @game.strokes.size

  claim is_switched(self, old self, index) and @game.strokes.size == index + 1
  claim end_alike(@game, old @game, index + 1) and @game.page == @game.strokes[index].page

  spec before = self
  spec stroke = before.game.strokes[index]
  prove @game.pad.mazes[stroke.page].allows(stroke.path[0])
  Move { heading, pressure } = move_of(@game.strokes[index])
  @rewind(index)
  prove @game.page == stroke.page and not @game.needs_shading
  prove @kept[0] == keep(stroke)
  prove @kept[1..] == before.game.strokes[index + 1..].map(keep) + before.kept
  spec rewound = self
  @draw(Move { heading, pressure: pressure.other() })
  prove @game.strokes.size == index + 1
  prove @game.strokes[index].path == stroke.path

  // Reaching the ring drops nothing, since all that came after it belongs to later days.
  prove if stroke.end() == @game.maze().ring {
    every later in before.game.strokes[index + 1..] { later.page > stroke.page }
  }

  proof only_first_is_on(stroke.page, rewound.kept)
  prove @kept == rewound.kept[1..]
}

// The player may have gone on to a sheet that has no strokes yet.
fn Attempt.turn_to_sheet_of(edit self, before: Game) {
  proved require identical(@game.pad, before.pad) and 0 < @game.strokes.size == before.strokes.size
  proved require end_alike(@game, before, @game.strokes.size)
  proved require @game.page == @game.strokes[@game.strokes.size - 1].page

  claim @game.page == before.page and @game.needs_shading == before.needs_shading
  claim @game.strokes == old @game.strokes
    and @kept == old @kept
    and identical(@game.pad, old @game.pad)

  proof top_sheet_follows_last_stroke(before)
  if @game.page < before.page { @tear() }
  if not before.needs_shading { @shade() }
}

// Whether the next kept stroke would reach the top sheet's ring, with more of that day's behind it.
fn Attempt.would_redo_drop_strokes(self) -> Bool {
  claim result == (@game.phase() == :drawing and is_ring_early(self))

  [next, following, ..] = @kept else return false
  following.page == next.page and @game.preview(next.move)?.end() == @game.maze().ring
}

spec fn is_ring_early(attempt: Attempt) -> Bool {
  (game, kept) = (attempt.game, attempt.kept)
  if kept.size < 2 or kept[1].page != kept[0].page { return false }
  sheet = Sheet { maze: game.pad.mazes[game.page], dents: dents_on(game.page, game.strokes) }
  path = sheet.slide(Step { from: game.pencil(), heading: kept[0].move.heading })
  path.last() is some(last) and last.to() == sheet.maze.ring
}

// The day and direction of every stroke that the player has, drawn or kept, in order.
spec fn every_choice(attempt: Attempt) -> [(Int, Direction)] {
  attempt.game.strokes.map(it => (it.page, it.path[0].heading))
    + attempt.kept.map(it => (it.page, it.move.heading))
}

// That stroke and no other has a new pressure. It and those before it lie where they did, and any
// that are no longer drawn are kept, ahead of those that were already.
spec fn is_switched(now: Attempt, earlier: Attempt, index: Int) -> Bool {
  (strokes, before) = (now.game.strokes, earlier.game.strokes)
  identical(now.game.pad, earlier.game.pad)
    and 0 <= index < strokes.size <= before.size
    and now.kept == before[strokes.size..].map(keep) + earlier.kept
    and every i, stroke in strokes {
      stroke.page == before[i].page
        and stroke.path[0] == before[i].path[0]
        and (stroke.pressure != before[i].pressure) == (i == index)
        and (i > index or stroke.path == before[i].path)
    }
}

// After a switch, the next stroke starts where it did, so no wall blocks it.
proof fn redo_follows_switch(
  now: Attempt,
  after: Attempt,
  snag: Snag?,
  earlier: Attempt,
  index: Int,
) {
  spec at = now.game.strokes.size

  require is_switched(now, earlier, index) and end_alike(now.game, earlier.game, at)
  require at < earlier.game.strokes.size and identical(after.game.pad, now.game.pad)
  require now.game.page == earlier.game.strokes[at].page and not is_ring_early(now)
  require is_redone(keep(earlier.game.strokes[at]), now, after, snag)

  claim is_switched(after, earlier, index) and after.game.strokes.size == at + 1
  claim end_alike(after.game, earlier.game, at)
  claim after.game.strokes[at].page == now.game.page
  claim if end_alike(after.game, earlier.game, at + 1) {
    snag is none
  } else {
    snag == :ended_elsewhere
  }

  spec stroke = earlier.game.strokes[at]
  spec last = now.game.strokes[at - 1]
  prove now.kept[0] == keep(stroke)
  prove now.kept[0].page == now.game.page and now.kept[0].move.heading == stroke.path[0].heading
  prove now.kept[0].end == stroke.end()
  prove earlier.game.pad.mazes[stroke.page].allows(stroke.path[0])
  prove last.page == earlier.game.strokes[at - 1].page
    and last.end() == earlier.game.strokes[at - 1].end()
  prove stroke.path[0].from
    == if last.page == now.game.page { last.end() } else { now.game.pad.mazes[now.game.page].start }
  prove stroke.path[0].from == now.game.pencil()
  prove snag != :blocked
  prove after.game.strokes.size == at + 1
  prove after.game.strokes[..at] == now.game.strokes
  prove after.game.strokes[at].path[0] == stroke.path[0]
  prove now.kept[1..] == earlier.game.strokes[at + 1..].map(keep) + earlier.kept

  // Reaching the ring drops nothing, since it isn't early.
  prove if after.game.strokes[at].end() == now.game.maze().ring {
    every later in now.kept[1..] { later.page > stroke.page }
  }

  only_first_is_on(stroke.page, now.kept)
  prove after.kept == now.kept[1..]
}

proof fn only_first_is_on(page: Int, kept: [KeptStroke]) {
  require kept.size > 0 and kept[0].page == page
  claim if (every later in kept[1..] { later.page > page }) {
    kept.filter(it => it.page != page) == kept[1..]
  }
}

// A switch loses none of the player's strokes.
pub proof fn switch_loses_nothing(before: Attempt, index: Size) {
  require index < before.game.strokes.size
  claim if switched(before, index) returns after { every_choice(after) == every_choice(before) }
}

fn switched(take attempt: Attempt, index: Size) -> Attempt {
  _ = attempt.switch_pressure(index)
  attempt
}
