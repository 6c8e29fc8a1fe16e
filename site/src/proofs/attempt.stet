// The lemmas behind Redo's and the switch's claims. Nothing here runs.
part of attempt

spec fn is_short_of(now: Attempt, earlier: Attempt) -> Bool {
  was_taken_back(now, earlier) and now.game.strokes.size < earlier.game.strokes.size
}

proof fn next_to_redo_was_next(now: Attempt, earlier: Attempt) {
  require is_short_of(now, earlier)
  claim now.next_to_redo() == keep(earlier.game.strokes[now.game.strokes.size])

  next_stroke_is_on_page_to_solve(now.game, earlier.game)
}

// The pencil and the dents are as they were, so the stroke goes as it did.
proof fn redo_retraces(before: Attempt, after: Attempt, snag: Snag?, earlier: Attempt) {
  require is_short_of(before, earlier) and identical(after.game.pad, before.game.pad)

  spec at = before.game.strokes.size
  spec stroke = earlier.game.strokes[at]

  require is_redone(keep(stroke), before, after, snag)

  claim snag is none and was_taken_back(after, earlier) and after.game.strokes.size == at + 1

  next_stroke_is_on_page_to_solve(before.game, earlier.game)
  prove stroke.path[0].from
    == if stroke.page == before.game.page {
      before.game.pencil()
    } else {
      before.game.pad.mazes[stroke.page].start
    }

  prove after.game.strokes == before.game.strokes + [stroke]
  prove before.kept[1..] == earlier.game.strokes[at + 1..].map(keep) + earlier.kept

  // Reaching the ring drops nothing, since all that came after it belongs to later days.
  prove if stroke.end() == before.game.pad.mazes[stroke.page].ring {
    every later in earlier.game.strokes[at + 1..] { later.page > stroke.page }
  }

  prove if stroke.end() == before.game.pad.mazes[stroke.page].ring {
    every later in earlier.kept { later.page > stroke.page }
  }

  prove if stroke.end() == before.game.pad.mazes[stroke.page].ring {
    every later in before.kept[1..] { later.page > stroke.page }
  }

  prove after.kept == before.kept[1..]
}

// After a switch, the next stroke starts where it did, so no wall blocks it.
proof fn redo_follows_switch(
  now: Attempt,
  after: Attempt,
  snag: Snag?,
  earlier: Attempt,
  index: Int,
) {
  spec at = now.game.strokes.size

  require is_switched(now, earlier, index) and end_alike(now.game, earlier.game, at)
  require at < earlier.game.strokes.size and identical(after.game.pad, now.game.pad)
  require now.game.page == earlier.game.strokes[at].page and not is_ring_early(now)
  require is_redone(keep(earlier.game.strokes[at]), now, after, snag)

  claim is_switched(after, earlier, index) and after.game.strokes.size == at + 1
  claim end_alike(after.game, earlier.game, at)
  claim after.game.strokes[at].page == now.game.page
  claim if end_alike(after.game, earlier.game, at + 1) {
    snag is none
  } else {
    snag == :ended_elsewhere
  }

  spec stroke = earlier.game.strokes[at]
  spec last = now.game.strokes[at - 1]
  prove now.kept[0] == keep(stroke)
  prove now.kept[0].page == now.game.page and now.kept[0].move.heading == stroke.path[0].heading
  prove now.kept[0].end == stroke.end()
  prove earlier.game.pad.mazes[stroke.page].allows(stroke.path[0])
  prove last.page == earlier.game.strokes[at - 1].page
    and last.end() == earlier.game.strokes[at - 1].end()
  prove stroke.path[0].from
    == if last.page == now.game.page { last.end() } else { now.game.pad.mazes[now.game.page].start }
  prove stroke.path[0].from == now.game.pencil()
  prove snag != :blocked
  prove after.game.strokes.size == at + 1
  prove after.game.strokes[..at] == now.game.strokes
  prove after.game.strokes[at].path[0] == stroke.path[0]
  prove now.kept[1..] == earlier.game.strokes[at + 1..].map(keep) + earlier.kept

  // Reaching the ring drops nothing, since it isn't early.
  prove if after.game.strokes[at].end() == now.game.maze().ring {
    every later in now.kept[1..] { later.page > stroke.page }
  }

  only_first_is_on(stroke.page, now.kept)
  prove after.kept == now.kept[1..]
}

proof fn only_first_is_on(page: Int, kept: [KeptStroke]) {
  require kept.size > 0 and kept[0].page == page
  claim if (every later in kept[1..] { later.page > page }) {
    kept.filter(it => it.page != page) == kept[1..]
  }
}
