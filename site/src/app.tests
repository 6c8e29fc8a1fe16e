import test_tabs { open_tab }
import ./page_helpers { board, play_keys, prompt }

with test_tabs

test "the first pad is played from start to finish" {
  tab = open_tab("/")
  for key in ["right", "up", "left", "down"] { tab.press(key) }
  expect tab.is_visible("Monday is done.")
  tab.click("Tear it off")
  tab.click("Shade it")
  expect tab.attribute(board, "aria-label")
    == "Tuesday's maze. The pencil is at column 3, row 3, and the ring is at column 1, row 4. Open ways: up, down."
  tab.press("down")
  expect tab.is_visible("Finished in 5 strokes, the fewest possible.")
}

test "README.md's example goes as it's shown" {
  tab = open_tab("/")
  for (pressed, said) in [
    ("right up left down", "Monday is done."),
    ("enter", "Rub the page to reveal yesterday's dents."),
    ("enter", "The pale grooves will catch the pencil and steer it."),
    ("down", "Finished in 5 strokes, the fewest possible."),
  ] {
    for key in pressed.words() { tab.press(key) }
    expect prompt(tab) == said
  }
}

test "clicking about at random breaks nothing" {
  set_time_limit(120s)
  tab = open_tab("/")
  tab.set_frame_rate(4)
  play_keys(tab, "ruld")
  tab.run_random_steps(40)
}
