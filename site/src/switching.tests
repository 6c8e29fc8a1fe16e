// Whole sittings in which a stroke's pressure is switched from the tally.
import test_tabs
import ./page_helpers {
  ask_hint, box, drawn, has_dent_on_wednesday, kept, open_game, pencil, play_keys, press_times,
  prompt, scores, tally,
}

with test_tabs

test "a right click switches an earlier day's stroke, and the player carries on" {
  set_time_limit(120s)
  tab = open_game("Bear Down", "lDrU ll")
  expect not has_dent_on_wednesday(tab)
  tab.right_click(box(1))
  expect drawn(tab) == "Mon: LDrU ll" and tally(tab) == "2 of 8 strokes left"
  expect prompt(tab) == "Tuesday is done." and tab.attribute("Light", "aria-pressed") == "true"
  expect has_dent_on_wednesday(tab)
  play_keys(tab, " u")
  expect prompt(tab) == "Finished in 7 strokes, the fewest possible."
}

test "a switch draws no kept stroke, and a kept stroke can't be switched" {
  set_time_limit(120s)
  tab = open_game("Palimpsest", "DLd rUlD Ud lr l")
  press_times(tab, "z", 5)
  for number in [7, 8] {
    tab.right_click(box(number))
    expect drawn(tab) == "Mon: DLd rUld" and tally(tab) == "6 of 13 strokes left"
    expect kept(tab) == "Wed: Ud lr l" and pencil(tab) == "Wednesday, column 1, row 6"
    expect prompt(tab) == "The pale grooves will catch the pencil and steer it."
  }

  tab.press("a")
  expect prompt(tab) == "Thursday is done." and tally(tab) == "3 of 13 strokes left"
}

test "a finished pad's strokes can be switched, and Undo keeps one at its new pressure" {
  set_time_limit(120s)
  tab = open_game("The Long Way Round", "drul u")
  tab.right_click(box(1))
  tab.right_click(box(5))
  expect drawn(tab) == "Mon: Drul U" and tab.attribute("Light", "aria-pressed") == "true"
  expect prompt(tab) == "Finished in 5 strokes, the fewest possible."
  expect scores(tab) == ["★ Perfect in 5"]
  tab.press("z")
  expect kept(tab) == "Tue: U"
}

test "a switch stops where Redo all would, and costs neither a stroke nor the star" {
  set_time_limit(120s)
  tab = open_game("Palimpsest", "DLd rUlD Ud lr l")
  tab.right_click(box(1))
  expect prompt(tab) == "That stroke now ends somewhere else."
  tab.reload()
  expect drawn(tab) == "Mon: dLd rUlD U" and pencil(tab) == "Wednesday, column 2, row 4"
  expect kept(tab) == "Wed: d lr l" and tally(tab) == "5 of 13 strokes left"
  expect scores(tab) == ["★ Perfect in 12"]
  tab.right_click(box(1))
  tab.press("a")
  expect drawn(tab) == "Mon: DLd rUlD Ud lr l" and prompt(tab).starts_with("Finished in 12")
}

test "a switch leaves it to the player to reach a ring that would drop strokes" {
  set_time_limit(120s)
  tab = open_game("Palimpsest", "DLd rUlD Ud lr l")
  tab.right_click(box(7))
  expect prompt(tab) == "Redo would now reach the ring, and drop the day's other strokes."
  if each(false, true) { tab.reload() }
  expect drawn(tab) == "Mon: DLd rUld Ud" and kept(tab) == "Thu: lr l"
  tab.press("y")
  expect prompt(tab) == "Thursday is done." and kept(tab) == "Fri: l"
}

test "switching back redoes none of the strokes that the first switch kept" {
  set_time_limit(120s)
  tab = open_game("Palimpsest", "DLd rUlD Ud lr l")
  for _ in 0..2 { tab.right_click(box(1)) }
  expect drawn(tab) == "Mon: DLd rUlD U" and kept(tab) == "Wed: d lr l"
  expect pencil(tab) == "Wednesday, column 2, row 2"
  expect prompt(tab) == "That stroke now ends somewhere else."
  tab.press("a")
  expect prompt(tab) == "Finished in 12 strokes, the fewest possible."
}

test "the warning about the ring ends with a switch back, or with a reload" {
  set_time_limit(120s)
  tab = open_game("Palimpsest", "DLd rUlD Ud lr l")
  tab.right_click(box(7))
  if each(true, false) {
    tab.right_click(box(7))
    expect drawn(tab) == "Mon: DLd rUlD Ud" and pencil(tab) == "Thursday, column 5, row 4"
    expect prompt(tab) == "The pale grooves will catch the pencil and steer it."
  } else {
    tab.reload()
    expect drawn(tab) == "Mon: DLd rUld Ud" and prompt(tab) == "Wednesday is done."
  }

  expect kept(tab) == "Thu: lr l"
}

test "a switch that finishes the pad earns its score" {
  set_time_limit(120s)
  tab = open_game("Bear Down", "lDrU ll u")
  expect scores(tab).is_empty()
  tab.right_click(box(1))
  expect prompt(tab) == "Finished in 7 strokes, the fewest possible."
  expect scores(tab) == ["★ Perfect in 7"]
}

test "a switch puts away a hint that was for the old dents" {
  set_time_limit(120s)
  tab = open_game("First Impression", "udududu")
  expect ask_hint(tab) == "The pad can't be finished from here."
  tab.press_in(box(1), "p")
  expect prompt(tab).starts_with("You're out of strokes.") and tab.is_focused(box(1))
}
