import test_tabs { open_tab }
import ./page_helpers { board, play_keys }

with test_tabs

test "the first pad is played from start to finish" {
  tab = open_tab("/")
  for key in ["right", "up", "left", "down"] { tab.press(key) }
  expect tab.is_visible("Monday is done.")
  tab.click("Tear it off")
  tab.click("Shade it")
  expect tab.attribute(board, "aria-label")
    == "Tuesday's maze. The pencil is at column 3, row 3, and the ring is at column 1, row 4. Open ways: up, down."
  tab.press("down")
  expect tab.is_visible("Finished in 5 strokes, the fewest possible.")
}

test "clicking about at random breaks nothing" {
  set_time_limit(120s)
  tab = open_tab("/")
  tab.set_frame_rate(4)
  play_keys(tab, "ruld")
  tab.run_random_steps(40)
}
