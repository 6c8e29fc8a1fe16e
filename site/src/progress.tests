import json
import ./helpers { played }
import ./pads { pads }

test "a better score replaces a worse one, and only the fewest strokes earn a star" {
  var progress = Progress {}
  progress.record(played(pads[0], "ruld u"))
  expect progress.best.is_empty() and not progress.has_star(pads[0])
  progress.record(played(pads[0], "rlruld d"))
  expect progress.best.values() == [7] and not progress.has_star(pads[0])
  progress.record(played(pads[0], "ruld d"))
  expect progress.best.values() == [5] and progress.has_star(pads[0])

  // The third pad's fewest is 5 too.
  expect not progress.has_star(pads[2])
}

test "a game comes back from its saved text with the same strokes" (
  pad_number: u8,
  tries: List<Move>,
) {
  pad = pads[Int(pad_number) % pads.size]
  var game = Game(pad), progress = Progress {}
  for move in tries {
    game.replay([move])
    progress.record(game)
  }

  expect json.decode<Progress>(json.encode(progress)).resume(pad).strokes == game.strokes
}
