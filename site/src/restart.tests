// Restart, and the question that it asks first.
import test_tabs { open_tab, wait }
import ./helpers { spelled }
import ./keys { commands }
import ./pads { pads }
import ./page_helpers {
  kept, open_game, play_keys, press_times, restart_pad, save_elsewhere, scores, stored_progress,
  tally, top_sheet,
}

with test_tabs

const question = "Restart this pad?"

test "R asks first, and Enter or Escape keeps the strokes" {
  set_time_limit(120s)
  tab = open_game("Palimpsest", "DLd rUlD Ud lr", is_animated: true)
  for answer in ["enter", "escape"] {
    tab.press("r")
    expect tab.is_visible(question) and tab.is_focused("Keep my strokes")
    tab.press("z")
    tab.press("left")
    expect tab.is_visible(question)
    tab.press(answer)
    expect not tab.is_visible(question)
    expect tally(tab) == "2 of 13 strokes left" and top_sheet(tab) == "Thursday"
  }

  tab.reload()
  expect tally(tab) == "2 of 13 strokes left"
}

test "Start again takes back every stroke and keeps the score, and with none R asks nothing" {
  tab = open_tab("/")
  tab.press("r")
  expect not tab.is_visible(question)
  play_keys(tab, "ruld d")
  tab.click("Restart")
  expect tab.is_visible(question)
  tab.click("Start again")
  expect tally(tab) == "7 of 7 strokes left" and top_sheet(tab) == "Monday"
  tab.reload()
  expect tally(tab) == "7 of 7 strokes left" and top_sheet(tab) == "Monday"
  expect scores(tab) == ["★ Perfect in 5"]
}

test "while the question is open no key does anything, and declining saves nothing" {
  set_time_limit(120s)
  tab = open_tab("/")
  play_keys(tab, "rul")
  elsewhere = save_elsewhere(tab, false)
  before = tab.screen()
  for command in commands() {
    tab.press("r")
    tab.press(command.keys.replace("mod", "ctrl"))

    // Any sooner, this would be a double click with the last answer.
    wait(600ms)
    tab.click("Keep my strokes")
    expect tab.screen() == before
    expect stored_progress(tab).drawn == elsewhere.drawn
  }
}

test "kept strokes alone are enough for Restart to ask, and Start again drops them" {
  tab = open_tab("/")
  play_keys(tab, "ud")
  for key in ["z", "z"] { tab.press(key) }
  tab.reload()
  tab.click("Restart")
  tab.click("Keep my strokes")
  expect spelled(stored_progress(tab).resume(pads[0]).kept) == "ud"
  restart_pad(tab)
  expect stored_progress(tab).resume(pads[0]).is_blank() and tab.is_disabled("Restart")
}

test "R asks before it drops kept strokes, and Redo's keys wait for the answer" {
  set_time_limit(120s)
  tab = open_game("First Impression", "ud")
  press_times(tab, "z", 2)
  tab.press("r")
  expect tab.is_visible("Restart this pad?")
  for key in ["y", "a", "escape"] { tab.press(key) }
  expect tally(tab) == "7 of 7 strokes left" and kept(tab) == "Mon: ud"
  restart_pad(tab)
  expect kept(tab) == ""
  tab.reload()
  tab.press("r")
  expect kept(tab) == "" and not tab.is_visible("Restart this pad?")
}
