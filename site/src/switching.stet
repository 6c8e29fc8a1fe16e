// Switching a drawn stroke between light and hard.
part of attempt

// Draws a stroke again at the other pressure, and redoes those that were drawn after it, as far as
// the first snag.
pub fn Attempt.switch_pressure(edit self, index: Size) -> Snag? {
  require index < @game.strokes.size

  claim terminates
  claim is_switched(self, old self, index)

  // It never leaves the player with less of the allowance.
  claim @game.strokes_left() >= old @game.strokes_left()

  // It stops early only for a stroke that goes differently. Otherwise the player hasn't moved.
  claim result != :blocked
  claim if result == :ended_elsewhere {
    end_alike(@game, old @game, @game.strokes.size - 1)
      and not end_alike(@game, old @game, @game.strokes.size)
      and @game.page == @game.strokes[@game.strokes.size - 1].page
  } else {
    end_alike(@game, old @game, @game.strokes.size)
  }

  claim if result == :short_of_ring {
    @game.strokes.size < old @game.strokes.size
      and @kept[0].page == @game.page
      and is_ring_early(self)
  }

  claim if result is none {
    @game.strokes.size == old @game.strokes.size
      and @game.page == old @game.page
      and @game.needs_shading == old @game.needs_shading
  }

  before = copy @game
  @redraw_at_other_pressure(index)
  while @game.strokes.size < before.strokes.size {
    decreases before.strokes.size - @game.strokes.size
    invariant is_switched(self, old self, index) and end_alike(@game, before, @game.strokes.size)
    invariant @game.page == @game.strokes[@game.strokes.size - 1].page

    @turn_to_page_to_solve()
    proof switch_goes_on_with_next(self, old self, index)
    if @would_redo_drop_strokes() { return :short_of_ring }
    spec ready = self
    snag = @redo()
    proof redo_follows_switch(ready, self, snag, old self, index)
    if snag is not none { return snag }
  }

  @turn_to_sheet_of(before)
  none
}

fn Attempt.turn_to_page_to_solve(edit self) {
  proved require not @kept.is_empty() and @game.strokes.size < @game.pad.allowance

  claim @game.phase() == :drawing and @game.page == @game.page_to_solve()
  claim not @game.needs_shading
    and not solves(@game.page, @game.pad.mazes[@game.page], @game.strokes)
  claim @game.strokes == old @game.strokes
    and @kept == old @kept
    and identical(@game.pad, old @game.pad)

  prove not solves(@kept[0].page, @game.pad.mazes[@kept[0].page], @game.strokes)
  @tear()
  @shade()
}

fn Attempt.redraw_at_other_pressure(edit self, index: Size) {
  require index < @game.strokes.size

  claim is_switched(self, old self, index) and @game.strokes.size == index + 1
  claim end_alike(@game, old @game, index + 1) and @game.page == @game.strokes[index].page

  spec before = self
  spec stroke = before.game.strokes[index]
  Move { heading, pressure } = move_of(@game.strokes[index])
  @rewind(index)
  prove @game.page == stroke.page and not @game.needs_shading
  prove @kept[0] == keep(stroke)
  spec rewound = self
  @draw(Move { heading, pressure: pressure.other() })
  prove @game.strokes.size == index + 1
  prove @game.strokes[index].path == stroke.path

  proof ring_drops_nothing(stroke.page, rewound, before)
}

// The player may have gone on to a sheet that has no strokes yet.
fn Attempt.turn_to_sheet_of(edit self, before: Game) {
  proved require identical(@game.pad, before.pad) and 0 < @game.strokes.size == before.strokes.size
  proved require end_alike(@game, before, @game.strokes.size)
  proved require @game.page == @game.strokes[@game.strokes.size - 1].page

  claim @game.page == before.page and @game.needs_shading == before.needs_shading
  claim @game.strokes == old @game.strokes
    and @kept == old @kept
    and identical(@game.pad, old @game.pad)

  proof top_sheet_follows_last_stroke(before)
  if @game.page < before.page { @tear() }
  if not before.needs_shading { @shade() }
}

// Whether the next kept stroke would reach the top sheet's ring, with more of that day's behind it.
fn Attempt.would_redo_drop_strokes(self) -> Bool {
  claim result == (@game.phase() == :drawing and is_ring_early(self))

  [next, following, ..] = @kept else return false
  following.page == next.page and @game.preview(next.move)?.end() == @game.maze().ring
}

spec fn is_ring_early(attempt: Attempt) -> Bool {
  (game, kept) = (attempt.game, attempt.kept)
  if kept.size < 2 or kept[1].page != kept[0].page { return false }
  sheet = Sheet { maze: game.pad.mazes[game.page], dents: dents_on(game.page, game.strokes) }
  path = sheet.slide(Step { from: game.pencil(), heading: kept[0].move.heading })
  path.last() is some(last) and last.to() == sheet.maze.ring
}

// The day and direction of every stroke that the player has, drawn or kept, in order.
spec fn every_choice(attempt: Attempt) -> [(Int, Direction)] {
  attempt.game.strokes.map(it => (it.page, it.path[0].heading))
    + attempt.kept.map(it => (it.page, it.move.heading))
}

// That stroke and no other has a new pressure. It and those before it lie where they did, and any
// that are no longer drawn are kept, ahead of those that were already.
spec fn is_switched(now: Attempt, earlier: Attempt, index: Int) -> Bool {
  (strokes, before) = (now.game.strokes, earlier.game.strokes)
  identical(now.game.pad, earlier.game.pad)
    and 0 <= index < strokes.size <= before.size
    and now.kept == before[strokes.size..].map(keep) + earlier.kept
    and every i, stroke in strokes {
      stroke.page == before[i].page
        and stroke.path[0] == before[i].path[0]
        and (stroke.pressure != before[i].pressure) == (i == index)
        and (i > index or stroke.path == before[i].path)
    }
}

// A switch loses none of the player's strokes.
pub proof fn switch_loses_nothing(before: Attempt, index: Size) {
  require index < before.game.strokes.size
  claim if switched(before, index) returns after { every_choice(after) == every_choice(before) }
}

fn switched(take attempt: Attempt, index: Size) -> Attempt {
  _ = attempt.switch_pressure(index)
  attempt
}
