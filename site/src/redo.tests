// README.md's rules for Redo: first on an Attempt, and then in whole sittings at the page.
import test_tabs { css, open_tab }
import ./game { Pad, Phase }
import ./helpers { played, spelled }
import ./pads { pads }
import ./page_helpers {
  box, drawn, go_back_to_start, kept, open_game, open_pad, overflow, pencil, play_keys, press_times,
  prompt, scores, shelf_button, tally,
}

with test_tabs

test "Redo tears and shades on its way, and goes no further than it's asked" {
  var attempt = taken_back("rUld ur")
  expect attempt.redo_first(4) is none and attempt.game == played(pads[0], "rUld")
  if each(false, true) { attempt.tear() }
  expect attempt.redo_first(1) is none and attempt.game == played(pads[0], "rUld u")
  expect spelled(attempt.kept) == " r"
}

test "Redo stops after a stroke that ends somewhere else, and then at a wall" {
  var attempt = by_hand(taken_back("DLd rUlD Ud lr l", pad: pads[11]), "d")
  expect attempt.redo_first(11) == :ended_elsewhere
  expect attempt.game == played(pads[11], "dLd rUlD U") and spelled(attempt.kept) == "  d lr l"
  before = copy attempt
  expect attempt.redo_first(4) == :blocked and attempt == before
}

test "with no stroke for the day, or no allowance, Redo doesn't even tear" {
  (first, second, phase) = each(
    ("ruld d", "u", Phase.drawing),
    ("ruld", "ruld", Phase.page_solved),
    ("ruld d", "udruld", Phase.out_of_strokes),
  )
  before = by_hand(taken_back(first, pad: Pad { ..pads[0], allowance: 6 }), second)
  expect before.game.phase() == phase and before.game.is_page_solved() == (phase != :drawing)
  var attempt = copy before
  expect attempt.next_to_redo() is none and attempt.redo_first(7) is none and attempt == before
}

test "a pad that's taken back is kept, and redone by key, by box and all at once" {
  set_time_limit(120s)
  tab = open_game("Palimpsest", "DLd rUlD Ud lr")
  go_back_to_start(tab)
  expect tally(tab) == "13 of 13 strokes left" and kept(tab) == "Mon: DLd rUlD Ud lr"
  expect tab.count(css(".blank")) == 2 and overflow(tab) == ""
  open_pad(tab, "Bear Down")
  expect kept(tab) == ""
  tab.reload()
  open_pad(tab, "Palimpsest")
  expect kept(tab) == "Mon: DLd rUlD Ud lr"

  tab.click("Hard")
  press_times(tab, "y", 3)
  expect prompt(tab) == "Monday is done." and tally(tab) == "10 of 13 strokes left"
  expect drawn(tab) == "Mon: DLd" and tab.attribute("Hard", "aria-pressed") == "true"
  tab.press("y")
  expect pencil(tab) == "Tuesday, column 3, row 3" and tally(tab) == "9 of 13 strokes left"
  expect prompt(tab) == "The pale grooves will catch the pencil and steer it."

  expect tab.attribute(box(9), "aria-label") == "Redo as far as stroke 9: light down on Wednesday"
  tab.click(box(9))
  expect prompt(tab) == "Wednesday is done." and tally(tab) == "4 of 13 strokes left"
  expect kept(tab) == "Thu: lr"
  tab.press("a")
  expect prompt(tab) == "Thursday is done." and tally(tab) == "2 of 13 strokes left"
  expect tab.is_disabled("Redo") and tab.is_disabled("Redo all")
  tab.reload()
  expect drawn(tab) == "Mon: DLd rUlD Ud lr" and kept(tab) == ""
}

test "one stroke is changed, and Redo all finishes the pad and earns its star" {
  set_time_limit(120s)
  tab = open_game("Bear Down", "lDrU ll u", is_animated: true)
  expect pencil(tab) == "Wednesday, column 2, row 2"
  go_back_to_start(tab)
  play_keys(tab, "L")
  expect kept(tab) == "Mon: DrU ll u"
  tab.click("Redo all")
  expect prompt(tab) == "Finished in 7 strokes, the fewest possible."
  expect tab.is_disabled("Redo") and tab.is_disabled("Redo all")
  tab.reload()
  expect tab.texts(shelf_button) == ["Pad 2 of 12"] and scores(tab) == ["★ Perfect in 7"]
}

test "Redo shades a sheet that was torn off by hand, and the keys outlive its button" {
  tab = open_tab("/")
  play_keys(tab, "ruld u")
  for key in ["z", "z", "y"] { tab.press(key) }
  tab.click("Tear it off")
  tab.click("Redo")
  expect pencil(tab) == "Tuesday, column 3, row 2" and prompt(tab).starts_with("The pale grooves")
  expect tab.is_disabled("Redo")
  tab.press("z")
  expect tally(tab) == "3 of 7 strokes left"
}

test "Redo all stops where a change first matters, and a wall then blocks Redo" {
  set_time_limit(120s)
  tab = open_game("Palimpsest", "DLd rUlD Ud lr l")
  go_back_to_start(tab)
  play_keys(tab, "d")
  if each(false, true) { tab.reload() }
  tab.press("a")
  expect drawn(tab) == "Mon: dLd rUlD U" and pencil(tab) == "Wednesday, column 2, row 4"
  expect prompt(tab) == "That stroke now ends somewhere else."
  expect tally(tab) == "5 of 13 strokes left" and kept(tab) == "Wed: d lr l"
  tab.press("y")
  expect prompt(tab) == "A wall blocks the next kept stroke."
  expect tally(tab) == "5 of 13 strokes left" and kept(tab) == "Wed: d lr l"
}

test "a kept stroke that now reaches the ring drops the rest of its day's" {
  set_time_limit(120s)
  tab = open_game("Palimpsest", "DLd rUlD Ud lr l")
  press_times(tab, "z", 6)
  play_keys(tab, "d")
  tab.press("a")
  expect prompt(tab) == "Thursday is done." and tally(tab) == "3 of 13 strokes left"
  expect kept(tab) == "Fri: l"
  tab.press("y")
  expect pencil(tab) == "Friday, column 6, row 4" and tally(tab) == "2 of 13 strokes left"
  expect kept(tab) == "" and prompt(tab) == "That stroke now ends somewhere else."
}

test "strokes by hand replace or drop their own day's kept strokes, and spare the next day's" {
  set_time_limit(120s)
  tab = open_game("First Impression", "rlruld d")
  go_back_to_start(tab)
  play_keys(tab, "l")
  expect kept(tab) == "Mon: rlruld d"
  play_keys(tab, "r")
  expect kept(tab) == "Mon: lruld d"
  play_keys(tab, "u")
  expect kept(tab) == "Tue: d" and tab.is_disabled("Redo") and tab.is_disabled(box(3))
  play_keys(tab, "ld")
  tab.press("y")
  expect prompt(tab) == "Finished in 5 strokes, the fewest possible."
}

test "kept strokes that don't fit the allowance are counted, and aren't lost" {
  set_time_limit(120s)
  tab = open_game("First Impression", "ruld ur")
  go_back_to_start(tab)
  play_keys(tab, "udruld")
  expect tally(tab) == "1 of 7 strokes left" and kept(tab) == "Tue: u"
  expect overflow(tab) == "+1 more"
  tab.press("a")
  expect pencil(tab) == "Tuesday, column 3, row 2"
  expect prompt(tab) == "You're out of strokes. Go back, and leave better dents."
  expect tab.is_disabled("Redo") and overflow(tab) == "+1 more"
  tab.press("z")
  expect kept(tab) == "Tue: u" and overflow(tab) == "+1 more"

  // With room for both, they show.
  go_back_to_start(tab)
  play_keys(tab, "r")
  expect kept(tab) == "Tue: ur" and overflow(tab) == ""
}
