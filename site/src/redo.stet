// Redo pushes kept strokes again, through today's dents.
part of attempt

// The stroke that Redo would push, or none if it's disabled.
pub fn Attempt.next_to_redo(self) -> KeptStroke? {
  claim match @game.phase() {
    :drawing | :unshaded => result == kept_on(@game.page, @kept).first()
    :page_solved => result == kept_on(@game.page + 1, @kept).first()
    :out_of_strokes | :finished => result is none
  }

  next = try @kept.first()
  if next.page == @game.page_to_solve() and @game.strokes_left() > 0 { next } else { none }
}

// How a kept stroke failed to go as it did last time. Only a switch stops short of the ring.
pub type Snag = blocked | ended_elsewhere | short_of_ring

// Pushes the next kept stroke, and tears and shades on the way.
fn Attempt.redo(edit self) -> Snag? {
  claim identical(@game.pad, old @game.pad)
  claim if old @next_to_redo() is some(next) {
    is_redone(next, old self, self, result) and @game.page == next.page
  } else {
    result is none and identical(self, old self)
  }

  next = @next_to_redo() else return none
  @tear()
  @shade()
  if not @draw(next.move) { return :blocked }
  if @game.pencil() == next.end { none } else { :ended_elsewhere }
}

// It's pushed from where the pencil now is, at its own pressure, and today's dents steer it.
spec fn is_redone(next: KeptStroke, before: Attempt, after: Attempt, snag: Snag?) -> Bool {
  sheet = Sheet {
    maze: before.game.pad.mazes[next.page],
    dents: dents_on(next.page, before.game.strokes),
  }

  from = if next.page == before.game.page { before.game.pencil() } else { sheet.maze.start }
  push = Step { from, heading: next.move.heading }
  if not sheet.maze.allows(push) {
    return snag == :blocked
      and after.game.strokes == before.game.strokes
      and after.kept == before.kept
  }

  made = after.game.strokes.last() else return false
  after.game.strokes == before.game.strokes + [made]
    and made.page == next.page
    and made.pressure == next.move.pressure
    and made.path == sheet.slide(push)
    and (if made.end() == next.end { snag is none } else { snag == :ended_elsewhere })
    and if made.end() == sheet.maze.ring {
      after.kept == before.kept.filter(it => it.page != next.page)
    } else {
      after.kept == before.kept[1..]
    }
}

// Redoes the first `count` kept strokes, or as far as the first snag.
pub fn Attempt.redo_first(edit self, count: Size) -> Snag? {
  claim terminates

  // It goes no further than it's asked, and stops short only for a reason.
  claim @game.strokes.size <= old @game.strokes.size + count
  claim if result is none {
    @kept.size <= old @kept.size - count or @next_to_redo() is none
  }

  // Strokes that were taken back, with nothing changed since, come back just as they were.
  claim every earlier: Attempt {
    if was_taken_back(old self, earlier)
        and old @game.strokes.size + count <= earlier.game.strokes.size {
      result is none
        and was_taken_back(self, earlier)
        and @game.strokes.size == old @game.strokes.size + count
    }
  }

  beyond = @kept.size - count
  while @kept.size > beyond and @next_to_redo() is not none {
    decreases @kept.size
    invariant @game.strokes.size + max(@kept.size, beyond)
      <= old @game.strokes.size + old @kept.size
    invariant every earlier: Attempt {
      if was_taken_back(old self, earlier)
          and old @game.strokes.size + count <= earlier.game.strokes.size {
        was_taken_back(self, earlier) and @kept.size >= beyond
      }
    }

    spec before = self
    snag = @redo()
    prove every earlier: Attempt {
      if has_strokes_to_retrace(before, earlier) {
        snag is none
          and was_taken_back(self, earlier)
          and @game.strokes.size == before.game.strokes.size + 1
      }
    } by {
      next_to_redo_was_next(before, earlier)
      redo_retraces(before, self, snag, earlier)
    }

    if snag is not none { return snag }
  }

  none
}

// Whether `now` is `earlier` with none or more of its last strokes taken back.
spec fn was_taken_back(now: Attempt, earlier: Attempt) -> Bool {
  staying = now.game.strokes.size
  identical(now.game.pad, earlier.game.pad)
    and staying <= earlier.game.strokes.size
    and now.game.strokes == earlier.game.strokes[..staying]
    and now.kept == earlier.game.strokes[staying..].map(keep) + earlier.kept
}

// Taking back any number of strokes, and then redoing as many, loses nothing. The dents are worked
// out from the strokes, so they're the same too.
pub proof fn redoing_restores(before: Attempt, count: Size) {
  require count <= before.game.strokes.size
  claim if there_and_back(before, count) returns after {
    after.game.strokes == before.game.strokes and after.kept == before.kept
  }
}

fn there_and_back(take attempt: Attempt, count: Size) -> Attempt {
  attempt.rewind(attempt.game.strokes.size - count)
  _ = attempt.redo_first(count)
  attempt
}
