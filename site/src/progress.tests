import ./helpers { played }
import ./pads { pads }

test "a better score replaces a worse one, and only the fewest strokes earn a star" {
  var progress = Progress {}
  progress.record(played(pads[0], "ruld u"))
  expect progress.best.is_empty() and not progress.has_star(pads[0])
  progress.record(played(pads[0], "rlruld d"))
  expect progress.best.values() == [7] and not progress.has_star(pads[0])
  progress.record(played(pads[0], "ruld d"))
  expect progress.best.values() == [5] and progress.has_star(pads[0])

  // The third pad's fewest is 5 too.
  expect not progress.has_star(pads[2])
}
