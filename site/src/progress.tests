import json
import ./helpers { moves, played, spelled }
import ./grid { Cell }
import ./pads { pads }

test "a better score replaces a worse one, and only the fewest strokes earn a star" {
  var progress = Progress {}
  progress.record(Attempt(played(pads[0], "ruld u")))
  expect progress.best.is_empty() and not progress.has_star(pads[0])
  progress.record(Attempt(played(pads[0], "rlruld d")))
  expect progress.best.values() == [7] and not progress.has_star(pads[0])
  progress.record(Attempt(played(pads[0], "ruld d")))
  expect progress.best.values() == [5] and progress.has_star(pads[0])

  // The third pad's fewest is 5 too.
  expect not progress.has_star(pads[2])
}

test "a game comes back from its saved text with the same strokes" (
  pad_number: u8,
  tries: List<Move>,
) {
  pad = pads[Int(pad_number) % pads.size]
  var game = Game(pad), progress = Progress {}
  for move in tries {
    game.replay([move])
    progress.record(Attempt(game))
  }

  expect json.decode<Progress>(json.encode(progress)).resume(pad).game.strokes == game.strokes
}

test "kept strokes come back from their saved text, and earn no score" {
  var attempt = Attempt(played(pads[11], "DLd rUlD Ud lr l")), progress = Progress {}
  attempt.rewind(each(0..12))
  progress.record(attempt)
  resumed = json.decode<Progress>(json.encode(progress)).resume(pads[11])
  expect resumed.kept == attempt.kept and resumed.game.strokes == attempt.game.strokes
  expect progress.best.is_empty() and progress.resume(pads[0]).is_blank()
}

test "a save from before strokes were kept has its strokes and its score, and none kept" {
  progress = json.decode<Progress>(
    `{"last_pad":"First Impression","best":{"First Impression":5},`
      + `"attempts":{"First Impression":[{"heading":"right","pressure":"hard"}]}}`
  )
  expect progress.resume(pads[0]) == Attempt(played(pads[0], "R")) and progress.has_star(pads[0])
}

test "a save is written and read under the names that it has always had" {
  text = `{"last_pad":"First Impression",`
    + `"attempts":{"First Impression":[{"heading":"right","pressure":"hard"}]},`
    + `"kept":{"First Impression":[{"page":0,"move":{"heading":"up","pressure":"light"},`
    + `"end":{"column":3,"row":0}}]},"best":{}}`
  var attempt = Attempt(played(pads[0], "Ru")), progress = Progress {}
  attempt.rewind(1)
  progress.record(attempt)
  expect json.encode(progress) == text and json.decode<Progress>(text).resume(pads[0]) == attempt
}

// A save in which Bear Down's Monday is done, with any kept strokes at all.
fn forged(kept: List<KeptStroke>) -> Attempt {
  title = pads[1].title
  var progress = Progress {}
  progress.drawn[title] = moves("LDrU")
  progress.kept[title] = kept
  progress.resume(pads[1])
}

test "saved kept strokes are put in order of day, and left out if theirs is done or missing" {
  kept = [(2, "u"), (-1, "r"), (1, "L"), (0, "r"), (3, "r"), (1, "d")].map(((page, letter)) => {
    KeptStroke { page, move: moves(letter)[0], end: Cell { column: 0, row: 0 } }
  })

  expect spelled(forged(kept).kept) == " Ld u"
}

test "whatever is saved, Redo makes only a game that could be played by hand" (
  strokes: List<(u8, Move, Cell)>,
) {
  var attempt =
    forged(strokes.map(((day, move, end)) => KeptStroke { page: Int(day) % 5 - 1, move, end }))
  for _ in strokes { _ = attempt.redo_first(strokes.size) }
  var by_hand = Game(pads[1])
  by_hand.replay(attempt.game.strokes.map(move_of))
  expect attempt.game.strokes == by_hand.strokes
}
