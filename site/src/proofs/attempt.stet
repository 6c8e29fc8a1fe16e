// The lemmas behind the claims about Redo and the switch. Nothing here runs.
part of attempt

// Whether the next kept stroke has no more of its day's behind it.
spec fn is_last_of_day(kept: [KeptStroke]) -> Bool { kept.size < 2 or kept[1].page != kept[0].page }

// Reaching the ring drops nothing if the next kept stroke is its day's last, as it must be if it
// ended on the ring before.
proof fn ring_drops_nothing(page: Int, now: Attempt, earlier: Attempt) {
  spec at = now.game.strokes.size

  require at < earlier.game.strokes.size and earlier.game.strokes[at].page == page
  require now.kept == earlier.game.strokes[at..].map(keep) + earlier.kept

  spec stroke = earlier.game.strokes[at]
  spec ended_on_ring = stroke.end() == earlier.game.pad.mazes[page].ring

  claim now.kept[1..] == earlier.game.strokes[at + 1..].map(keep) + earlier.kept
  claim if ended_on_ring or is_last_of_day(now.kept) {
    now.kept.filter(it => it.page != page) == now.kept[1..]
  }

  prove now.kept[0] == keep(stroke)
  prove if ended_on_ring { is_last_of_day(now.kept) }
  prove if is_last_of_day(now.kept) {
    every later in now.kept[1..] { later.page > page }
  }
}

spec fn has_strokes_to_retrace(now: Attempt, earlier: Attempt) -> Bool {
  was_taken_back(now, earlier) and now.game.strokes.size < earlier.game.strokes.size
}

proof fn next_to_redo_was_next(now: Attempt, earlier: Attempt) {
  require has_strokes_to_retrace(now, earlier)
  claim now.next_to_redo() == keep(earlier.game.strokes[now.game.strokes.size])

  next_stroke_is_on_page_to_solve(now.game, earlier.game)
}

// The pencil and the dents are as they were, so the stroke goes as it did.
proof fn redo_retraces(before: Attempt, after: Attempt, snag: Snag?, earlier: Attempt) {
  require has_strokes_to_retrace(before, earlier) and identical(after.game.pad, before.game.pad)

  spec at = before.game.strokes.size
  spec stroke = earlier.game.strokes[at]

  require is_redone(keep(stroke), before, after, snag)

  claim snag is none and was_taken_back(after, earlier) and after.game.strokes.size == at + 1

  next_stroke_is_on_page_to_solve(before.game, earlier.game)
  prove stroke.path[0].from
    == if stroke.page == before.game.page {
      before.game.pencil()
    } else {
      before.game.pad.mazes[stroke.page].start
    }

  prove after.game.strokes == before.game.strokes + [stroke]
  ring_drops_nothing(stroke.page, before, earlier)
  prove after.kept == before.kept[1..]
}

// Partway through a switch, the stroke that's next to redo is the one that was next before it.
proof fn switch_goes_on_with_next(now: Attempt, earlier: Attempt, index: Int) {
  spec at = now.game.strokes.size

  require is_switched(now, earlier, index) and end_alike(now.game, earlier.game, at)
  require at < earlier.game.strokes.size
  require not solves(now.game.page, now.game.pad.mazes[now.game.page], now.game.strokes)

  claim now.kept[0].page == now.game.page and earlier.game.strokes[at].page == now.game.page
  claim now.next_to_redo() == keep(earlier.game.strokes[at])

  next_stroke_is_on_page_to_solve(now.game, earlier.game)
}

// After a switch, the next stroke starts where it did, so no wall blocks it.
proof fn redo_follows_switch(
  now: Attempt,
  after: Attempt,
  snag: Snag?,
  earlier: Attempt,
  index: Int,
) {
  spec at = now.game.strokes.size

  require is_switched(now, earlier, index) and end_alike(now.game, earlier.game, at)
  require at < earlier.game.strokes.size and identical(after.game.pad, now.game.pad)
  require now.game.page == earlier.game.strokes[at].page and not is_ring_early(now)
  require is_redone(keep(earlier.game.strokes[at]), now, after, snag)

  claim is_switched(after, earlier, index) and after.game.strokes.size == at + 1
  claim end_alike(after.game, earlier.game, at)
  claim after.game.strokes[at].page == now.game.page
  claim if end_alike(after.game, earlier.game, at + 1) {
    snag is none
  } else {
    snag == :ended_elsewhere
  }

  spec stroke = earlier.game.strokes[at]
  prove now.kept[0] == keep(stroke)
  prove now.kept[0].page == now.game.page and now.kept[0].move.heading == stroke.path[0].heading
  prove stroke.path[0].from == now.game.pencil()
  prove snag != :blocked
  prove after.game.strokes.size == at + 1
  prove after.game.strokes[..at] == now.game.strokes
  prove after.game.strokes[at].path[0] == stroke.path[0]

  spec made = after.game.strokes[at]
  prove after.game.strokes.last() == made
  prove if made.end() == stroke.end() { snag is none } else { snag == :ended_elsewhere }
  prove end_alike(after.game, earlier.game, at)
  prove end_alike(after.game, earlier.game, at + 1) == (made.end() == stroke.end())
  prove if made.end() == now.game.maze().ring { is_last_of_day(now.kept) }
  ring_drops_nothing(stroke.page, now, earlier)
  prove after.kept == now.kept[1..]
}
