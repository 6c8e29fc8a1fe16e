import ./helpers { moves, played, spelled }
import ./pads { pads }

// Plays on the first pad, and goes back to the start.
fn taken_back(letters: Str) -> Attempt {
  var attempt = Attempt(played(pads[0], letters))
  attempt.rewind(0)
  attempt
}

fn by_hand(take attempt: Attempt, letters: Str) -> Attempt {
  for move in moves(letters) { attempt.draw(move) }
  attempt
}

test "a stroke that's taken back is kept with its day, its move and its end, in playing order" {
  var attempt = Attempt(played(pads[0], "rUld ur"))
  attempt.rewind(5)
  attempt.rewind(3)
  expect attempt.game == played(pads[0], "rUl") and spelled(attempt.kept) == "d ur"
  attempt.rewind(1)
  expect spelled(attempt.kept) == "Uld ur"
  expect attempt.kept[0]
    == KeptStroke { page: 0, move: moves("U")[0], end: Cell { column: 3, row: 0 } }
}

test "a stroke the same way replaces one kept stroke, at either pressure" {
  expect spelled(by_hand(taken_back("rlruld d"), each("r", "R")).kept) == "lruld d"
}

test "a stroke another way drops its own day's kept strokes, and a push into a wall drops none" {
  expect spelled(by_hand(taken_back("rlruld d"), "ru").kept) == " d"
  expect by_hand(taken_back("rlruld d"), "l") == taken_back("rlruld d")
}

test "a stroke doesn't replace the next day's kept stroke, though it goes the same way" {
  expect spelled(by_hand(taken_back("ruld ur"), "udu").kept) == " ur"
}

test "reaching the ring drops the rest of the day's kept strokes" {
  var attempt = Attempt(played(pads[11], "DLd rUlD Ud lr l"))
  attempt.rewind(6)
  attempt = by_hand(attempt, "d")
  for letters in ["Ud", "l"] {
    attempt.tear()
    attempt.shade()
    attempt = by_hand(attempt, letters)
  }

  expect attempt.game.phase() == :page_solved and spelled(attempt.kept) == "    l"
}

test "starting again leaves nothing drawn or kept" {
  var attempt = by_hand(taken_back("ruld d"), each("", "ru"))
  expect not attempt.is_blank()
  attempt.start_again()
  expect attempt == Attempt(Game(pads[0])) and attempt.is_blank()
}
