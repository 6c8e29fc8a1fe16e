// Two fingers on the pad.
import test_tabs { BrowserTab, wait }
import ./page_helpers {
  board, click_at, drawn, go_back_to_start, kept, middle_of, open_game, play_keys, prompt, tally,
  top_sheet,
}

with test_tabs

// On a phone the pad is about 330 pixels wide and 370 high.

fn pinch(tab: BrowserTab, first_up: Int) {
  tab.finger_down(board, 165.0, 175.0)
  tab.finger_down(board, 165.0, 195.0, finger: 2)
  tab.finger_move(board, 165.0, 100.0)
  tab.finger_move(board, 165.0, 270.0, finger: 2)
  tab.finger_up(finger: first_up)
  tab.finger_up(finger: 3 - first_up)
}

fn swipe_left(tab: BrowserTab) {
  tab.finger_down(board, 200.0, 185.0)
  tab.finger_move(board, 100.0, 185.0)
  tab.finger_up()
}

test "a pinch neither draws nor tears, and one finger still does" {
  set_time_limit(120s)
  first_up = each(1, 2)
  tab = open_game("Bear Down", "lDrU ll", pointer: :finger)
  go_back_to_start(tab)
  pinch(tab, first_up)
  expect tally(tab) == "8 of 8 strokes left" and kept(tab) == "Mon: lDrU ll"
  swipe_left(tab)
  expect drawn(tab) == "Mon: l" and kept(tab) == "Mon: DrU ll"
  play_keys(tab, "DrU")
  pinch(tab, first_up)
  expect top_sheet(tab) == "Monday" and prompt(tab) == "Monday is done."
  swipe_left(tab)
  expect top_sheet(tab) == "Tuesday"
}

// Either finger alone would draw from Bear Down's start, by a tap or by a swipe.
fn land(tab: BrowserTab, finger: Int, swipes: Bool) {
  x = 100.0 + 60.0 * F64(finger)
  tab.finger_down(board, x, 300.0, finger: finger)
  if swipes { tab.finger_move(board, x, 240.0, finger: finger) }
}

test "two fingers change nothing, whichever of them swipes, lifts first or comes back" {
  set_time_limit(120s)
  tab = open_game("Bear Down", each("", "lDrU"), pointer: :finger)
  before = tab.screen()
  for swiping in 0..4 {
    for returning in [none, some(1), some(2)] {
      for first_up in 1..=2 {
        for finger in 1..=2 { land(tab, finger, (swiping & finger) != 0) }
        if returning is some(finger) {
          tab.finger_up(finger: finger)
          land(tab, finger, (swiping & finger) != 0)
        }

        tab.finger_up(finger: first_up)
        tab.finger_up(finger: 3 - first_up)
        expect tab.screen() == before
      }
    }
  }

  swipe_left(tab)
  expect tab.screen() != before
}

test "a finger counts even if its own press was dropped, or ignored as a double tap" {
  set_time_limit(120s)
  tab = open_game("Bear Down", "l", pointer: :finger)
  if each(true, false) {
    land(tab, 1, false)
    tab.press("z")
  } else {
    tab.press("z")
    tab.click("Restart")
    spot = middle_of(tab, "Keep my strokes")
    click_at(tab, spot, pointer: :finger)
    pad = tab.bounding_box(board)
    tab.finger_down(board, spot.x - pad.x, spot.y - pad.y)
  }

  land(tab, 2, true)
  tab.finger_up(finger: 2)
  tab.finger_up()
  expect drawn(tab) == "" and kept(tab) == "Mon: l"
}

test "a second finger doesn't stop the first from rubbing" {
  set_time_limit(120s)
  tab = open_game("Bear Down", "lDrU", pointer: :finger)
  tab.click("Tear it off")
  land(tab, 1, false)
  land(tab, 2, false)
  for row in 0..9 {
    for x in [35.0, 295.0] { tab.finger_move(board, x, 85.0 + 30.0 * F64(row)) }
  }

  wait(2s)
  tab.finger_up()
  tab.finger_up(finger: 2)
  expect prompt(tab).starts_with("The pale grooves") and drawn(tab) == "Mon: lDrU"
}
