// README.md's rules for a switch: first on an Attempt, and then in whole sittings at the page.
import test_tabs
import ./helpers { moves, played, spelled }
import ./pads { pads }
import ./page_helpers {
  ask_hint, box, drawn, has_dent_on_wednesday, kept, open_game, pencil, play_keys, press_times,
  prompt, scores, tally,
}

with test_tabs

test "a switch that changes no stroke's end leaves the top sheet and the kept strokes alone" {
  var attempt = Attempt(played(pads[0], "ruld ur"))
  attempt.rewind(3)
  attempt.draw(moves("d")[0])
  var expected = played(pads[0], "rUld")
  steps = each(0..3)
  if steps > 0 {
    attempt.tear()
    expected.tear()
  }

  if steps > 1 {
    attempt.shade()
    expected.shade()
  }

  expect attempt.switch_pressure(1) is none
  expect attempt.game == expected and spelled(attempt.kept) == " ur"
}

test "a switch stops after a stroke that now ends somewhere else, and keeps the rest" {
  var attempt = Attempt(played(pads[11], "DLd rUlD Ud lr l"))
  attempt.rewind(each(8, 9, 12))
  expect attempt.switch_pressure(0) == :ended_elsewhere
  expect attempt.game == played(pads[11], "dLd rUlD U") and spelled(attempt.kept) == "  d lr l"
}

test "a switch stops short of a ring that would drop the day's other strokes, drawn or kept" {
  var attempt = Attempt(played(pads[11], "DLd rUlD Ud lr l"))
  attempt.rewind(each(10, 11, 12))
  expect attempt.switch_pressure(6) == :short_of_ring
  expect attempt.game.strokes == played(pads[11], "DLd rUld Ud").strokes
  expect attempt.game.page == 3 and attempt.game.phase() == :drawing
  expect spelled(attempt.kept) == "   lr l"
}

test "a switch lets a stroke reach the ring if that drops nothing" {
  var attempt = Attempt(played(pads[1], "lDrU ll u"))
  expect attempt.game.phase() == :drawing and attempt.switch_pressure(0) == :ended_elsewhere
  expect attempt.game == played(pads[1], "LDrU ll u") and attempt.game.phase() == :finished
}

// Every stroke that the player has, drawn or kept, as in "rU d".
fn all_spelled(attempt: Attempt) -> Text { spelled(attempt.game.strokes.map(keep) + attempt.kept) }

test "wherever the player has got to, two switches lose no stroke and none of the allowance" {
  game = finished[each(0..finished.size)]
  for drawn in 1..=game.strokes.size {
    var start = Attempt(game)
    start.rewind(drawn)
    for first in 0..drawn {
      var once = copy start
      _ = once.switch_pressure(first)
      expect once.game.strokes_left() >= start.game.strokes_left()
      for second in 0..once.game.strokes.size {
        var twice = copy once
        _ = twice.switch_pressure(second)
        expect twice.game.strokes_left() >= once.game.strokes_left()
        expect all_spelled(twice).lower_ascii() == all_spelled(start).lower_ascii()
        expect (all_spelled(twice) == all_spelled(start)) == (second == first)
      }
    }
  }
}

test "a right click switches an earlier day's stroke, and the player carries on" {
  set_time_limit(120s)
  tab = open_game("Bear Down", "lDrU ll")
  expect not has_dent_on_wednesday(tab)
  tab.right_click(box(1))
  expect drawn(tab) == "Mon: LDrU ll" and tally(tab) == "2 of 8 strokes left"
  expect prompt(tab) == "Tuesday is done." and tab.attribute("Light", "aria-pressed") == "true"
  expect has_dent_on_wednesday(tab)
  play_keys(tab, " u")
  expect prompt(tab) == "Finished in 7 strokes, the fewest possible."
}

test "a switch draws no kept stroke, and a kept stroke can't be switched" {
  set_time_limit(120s)
  tab = open_game("Palimpsest", "DLd rUlD Ud lr l")
  press_times(tab, "z", 5)
  for number in [7, 8] {
    tab.right_click(box(number))
    expect drawn(tab) == "Mon: DLd rUld" and tally(tab) == "6 of 13 strokes left"
    expect kept(tab) == "Wed: Ud lr l" and pencil(tab) == "Wednesday, column 1, row 6"
    expect prompt(tab) == "The pale grooves will catch the pencil and steer it."
  }

  tab.press("a")
  expect prompt(tab) == "Thursday is done." and tally(tab) == "3 of 13 strokes left"
}

test "a finished pad's strokes can be switched, and Undo keeps one at its new pressure" {
  set_time_limit(120s)
  tab = open_game("The Long Way Round", "drul u")
  tab.right_click(box(1))
  tab.right_click(box(5))
  expect drawn(tab) == "Mon: Drul U" and tab.attribute("Light", "aria-pressed") == "true"
  expect prompt(tab) == "Finished in 5 strokes, the fewest possible."
  expect scores(tab) == ["★ Perfect in 5"]
  tab.press("z")
  expect kept(tab) == "Tue: U"
}

test "a switch stops where Redo all would, and costs neither a stroke nor the star" {
  set_time_limit(120s)
  tab = open_game("Palimpsest", "DLd rUlD Ud lr l")
  tab.right_click(box(1))
  expect prompt(tab) == "That stroke now ends somewhere else."
  tab.reload()
  expect drawn(tab) == "Mon: dLd rUlD U" and pencil(tab) == "Wednesday, column 2, row 4"
  expect kept(tab) == "Wed: d lr l" and tally(tab) == "5 of 13 strokes left"
  expect scores(tab) == ["★ Perfect in 12"]
  tab.right_click(box(1))
  tab.press("a")
  expect drawn(tab) == "Mon: DLd rUlD Ud lr l" and prompt(tab).starts_with("Finished in 12")
}

test "a switch leaves it to the player to reach a ring that would drop strokes" {
  set_time_limit(120s)
  tab = open_game("Palimpsest", "DLd rUlD Ud lr l")
  tab.right_click(box(7))
  expect prompt(tab) == "Redo would now reach the ring, and drop the day's other strokes."
  if each(false, true) { tab.reload() }
  expect drawn(tab) == "Mon: DLd rUld Ud" and kept(tab) == "Thu: lr l"
  tab.press("y")
  expect prompt(tab) == "Thursday is done." and kept(tab) == "Fri: l"
}

test "switching back redoes none of the strokes that the first switch kept" {
  set_time_limit(120s)
  tab = open_game("Palimpsest", "DLd rUlD Ud lr l")
  for _ in 0..2 { tab.right_click(box(1)) }
  expect drawn(tab) == "Mon: DLd rUlD U" and kept(tab) == "Wed: d lr l"
  expect pencil(tab) == "Wednesday, column 2, row 2"
  expect prompt(tab) == "That stroke now ends somewhere else."
  tab.press("a")
  expect prompt(tab) == "Finished in 12 strokes, the fewest possible."
}

test "the warning about the ring ends with a switch back, or with a reload" {
  set_time_limit(120s)
  tab = open_game("Palimpsest", "DLd rUlD Ud lr l")
  tab.right_click(box(7))
  if each(true, false) {
    tab.right_click(box(7))
    expect drawn(tab) == "Mon: DLd rUlD Ud" and pencil(tab) == "Thursday, column 5, row 4"
    expect prompt(tab) == "The pale grooves will catch the pencil and steer it."
  } else {
    tab.reload()
    expect drawn(tab) == "Mon: DLd rUld Ud" and prompt(tab) == "Wednesday is done."
  }

  expect kept(tab) == "Thu: lr l"
}

test "a switch that finishes the pad earns its score" {
  set_time_limit(120s)
  tab = open_game("Bear Down", "lDrU ll u")
  expect scores(tab).is_empty()
  tab.right_click(box(1))
  expect prompt(tab) == "Finished in 7 strokes, the fewest possible."
  expect scores(tab) == ["★ Perfect in 7"]
}

test "a switch puts away a hint that was for the old dents" {
  set_time_limit(120s)
  tab = open_game("First Impression", "udududu")
  expect ask_hint(tab) == "The pad can't be finished from here."
  tab.press_in(box(1), "p")
  expect prompt(tab).starts_with("You're out of strokes.") and tab.is_focused(box(1))
}
