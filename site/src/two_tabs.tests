// What one tab does to the strokes and scores that another has saved.
import test_tabs { open_tab }
import ./attempt { Attempt }
import ./helpers { moves, played }
import ./keys { commands }
import ./pads { pads }
import ./page_helpers {
  box, drawn, drawn_boxes, kept, open_game, open_pad, open_with_save, play_keys, press_times,
  prompt, restart_pad, save_elsewhere, scores, shelf_button, stored_progress, tally, wait_for_hint,
}
import ./progress { Progress }

with test_tabs

test "two tabs each keep their own game, and neither loses the other's score" {
  first = open_tab("/")
  second = open_tab("/")
  play_keys(first, "ru")
  open_pad(second, "Crossroads")
  play_keys(second, "rulD ru")
  play_keys(first, "ld d")
  expect second.texts(shelf_button) == ["Pad 5 of 12"]
  expect scores(second) == ["★ Perfect in 5", "★ Perfect in 6"]
}

test "of two tabs on one pad, the later one's strokes are kept, and the better one's score" {
  set_time_limit(120s)
  first = open_tab("/")
  second = open_tab("/")
  play_keys(first, "ru")
  play_keys(second, "rlru")
  play_keys(first, "ld d")
  play_keys(second, "ld d")
  expect tally(first) == "2 of 7 strokes left"
  first.reload()
  expect tally(first) == "0 of 7 strokes left"
  expect scores(first) == ["★ Perfect in 5"]
}

test "of two tabs on one pad, the later one's kept strokes are found with its drawn ones" {
  set_time_limit(120s)
  first = open_tab("/")
  second = open_tab("/")
  play_keys(first, "rul")
  play_keys(second, "UdR")
  press_times(first, "z", 2)
  second.press("z")
  expect kept(first) == "Mon: ul"
  open_pad(first, "First Impression")
  expect drawn(first) == "Mon: Ud" and kept(first) == "Mon: R"
  first.press("y")
  second.reload()
  expect drawn(second) == "Mon: UdR" and kept(second) == ""
}

test "of two tabs on one pad, the later one's switch wins, and the other's score stays" {
  set_time_limit(120s)
  first = open_game("First Impression", "ru")
  second = open_game("First Impression", "ld d")
  first.right_click(box(2))
  open_pad(second, "First Impression")
  expect drawn(second) == "Mon: rU" and scores(second) == ["★ Perfect in 5"]
}

test "Undo in a tab that has no strokes doesn't erase another tab's" {
  playing = open_tab("/")
  idle = open_tab("/")
  play_keys(playing, "rul")
  idle.press("z")
  playing.reload()
  expect tally(playing) == "4 of 7 strokes left"
}

test "a Redo that's blocked or disabled doesn't erase another tab's strokes" {
  set_time_limit(120s)
  var left = Attempt(played(pads[11], "DLd rUlD Ud"))
  left.rewind(0)
  is_blocked = each(true, false)
  left.draw(moves(if is_blocked { "d" } else { "u" })[0])
  _ = left.redo_first(8)
  var before = Progress()
  before.record(left)
  tab = open_with_save(before)
  elsewhere = save_elsewhere(tab, false)
  for key in ["y", "a"] { tab.press(key) }
  expect prompt(tab).starts_with("A wall") == is_blocked and tab.is_enabled("Redo") == is_blocked
  expect stored_progress(tab) == elsewhere
}

test "a key replaces another tab's strokes only if it changes this tab's" {
  set_time_limit(120s)
  is_heard = each(true, false)
  tab = open_tab("/")
  for command in commands() {
    if tab.is_enabled("Restart") { restart_pad(tab) }
    elsewhere = save_elsewhere(tab, is_heard)
    tab.press(command.keys.replace("mod", "ctrl"))
    wait_for_hint()
    is_unchanged = tally(tab) == "7 of 7 strokes left"
    expect (stored_progress(tab).drawn == elsewhere.drawn) == is_unchanged
  }
}

test "tearing, shading and opening a pad all leave another tab's strokes" {
  set_time_limit(120s)
  tab = open_tab("/")
  play_keys(tab, "ruld")
  elsewhere = save_elsewhere(tab, each(true, false))
  play_keys(tab, " ")
  open_pad(tab, each("First Impression", "Bear Down"))
  expect stored_progress(tab).drawn == elsewhere.drawn
  expect tab.count(drawn_boxes) == 1
}
