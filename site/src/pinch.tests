// Two fingers on the pad.
import test_tabs { BrowserTab }
import ./page_helpers {
  board, drawn, go_back_to_start, kept, open_for, play_keys, prompt, tally, top_sheet,
}

with test_tabs

// On a phone the pad is about 330 pixels wide and 370 high.

fn pinch(tab: BrowserTab, first_up: Int) {
  tab.finger_down(board, 165.0, 175.0)
  tab.finger_down(board, 165.0, 195.0, finger: 2)
  tab.finger_move(board, 165.0, 100.0)
  tab.finger_move(board, 165.0, 270.0, finger: 2)
  tab.finger_up(finger: first_up)
  tab.finger_up(finger: 3 - first_up)
}

fn swipe_left(tab: BrowserTab) {
  tab.finger_down(board, 200.0, 185.0)
  tab.finger_move(board, 100.0, 185.0)
  tab.finger_up()
}

test "a pinch neither draws nor tears, and one finger still does" {
  set_time_limit(120s)
  first_up = each(1, 2)
  tab = open_for(:finger, "Bear Down", "lDrU ll")
  go_back_to_start(tab)
  pinch(tab, first_up)
  expect tally(tab) == "8 of 8 strokes left" and kept(tab) == "Mon: lDrU ll"
  swipe_left(tab)
  expect drawn(tab) == "Mon: l" and kept(tab) == "Mon: DrU ll"
  play_keys(tab, "DrU")
  pinch(tab, first_up)
  expect top_sheet(tab) == "Monday" and prompt(tab) == "Monday is done."
  swipe_left(tab)
  expect top_sheet(tab) == "Tuesday"
}
