import ./helpers { played }
import ./pads { pads }

test "the sheet counts down the strokes, and leaves room for the stamp at the end" {
  tries = ["r", "rlrlrl", "rlrlrlr", "ruld d"]
  expect tries.map(letters => strokes_left(played(pads[0], letters)))
    == ["6 strokes left", "1 stroke left", "0 strokes left", ""]
}
