import json
import test_tabs { BrowserTab, css, open_tab, wait }
import ./helpers { moves, played, spelled }
import ./keys { commands }
import ./page_helpers {
  ask_hint, board, drawn, drawn_boxes, go_back_to_start, kept, look_at, open_game, open_pad,
  open_with_save, pencil, play_keys, prompt, restart_pad, scores, settle, shelf_button, tally,
  top_sheet, wait_for_hint,
}
import ./words

with test_tabs

// Each way to take strokes back, and what it leaves to spend and to redo once five have been made.
table WayBack    | strokes_left: Int | kept: Str {
  undo_key       | 3                 | "Mon: r"
  usual_undo_key | 3                 | "Mon: r"
  undo_button    | 3                 | "Mon: r"
  tally_box      | 6                 | "Mon: lrlr"
  hint           | 4                 | "Mon: lr"
  restart_key    | 7                 | ""
  restart_button | 7                 | ""
}

test "strokes that were taken back stay undrawn after a reload, and kept unless by Restart" {
  set_time_limit(120s)
  way = WayBack.all[each(0..WayBack.all.size)]
  tab = open_tab("/")
  play_keys(tab, "rlrlr")
  match way {
    :undo_key => tab.press("z")
    :usual_undo_key => tab.press("ctrl+z")
    :undo_button => tab.click("Undo")
    :tally_box => tab.click("Take back from stroke 2: light left on Monday")
    :hint => {
      ask_hint(tab)
      tab.click("Take back 2 strokes")
    }
    :restart_key => {
      tab.press("r")
      tab.click("Start again")
    }
    :restart_button => restart_pad(tab)
  }

  expect tally(tab) == "{way.strokes_left} of 7 strokes left" and kept(tab) == way.kept
  tab.reload()
  expect tally(tab) == "{way.strokes_left} of 7 strokes left" and kept(tab) == way.kept
}

test "a reload brings back the dents of the strokes that stayed drawn, and no others" {
  tab = open_tab("/")
  play_keys(tab, "Rlu")
  tab.press("z")
  tab.reload()
  play_keys(tab, "ruld ")
  settle(tab)
  expect look_at(tab, 405.0, 587.0) == :paper and look_at(tab, 140.0, 420.0) == :shading
}

test "a reload returns to just after the last stroke, even on a finished pad" {
  tab = open_tab("/")
  play_keys(tab, "ruld ")
  tab.reload()
  expect prompt(tab) == "Monday is done."
  play_keys(tab, " d")
  tab.reload()
  expect prompt(tab) == "Finished in 5 strokes, the fewest possible."
}

test "a reload returns to a pad that was opened and not yet drawn on" {
  tab = open_tab("/")
  play_keys(tab, "r")
  open_pad(tab, "Crossroads")
  tab.reload()
  expect tab.is_visible("Pad 5 of 12") and drawn(tab) == ""
}

test "a pad can be played when the browser has no room to save it" {
  tab = open_tab("/")
  tab.set_storage_full(true)
  play_keys(tab, "u")
  tab.press("z")
  play_keys(tab, "ruld d")
  expect prompt(tab) == "Finished in 5 strokes, the fewest possible."
}

test "strokes that couldn't be saved outlast a look at another pad" {
  tab = open_tab("/")
  tab.set_storage_full(true)
  play_keys(tab, "rul")
  open_pad(tab, "Bear Down")
  open_pad(tab, "First Impression")
  expect tally(tab) == "4 of 7 strokes left"
}

test "of two tabs on one pad, the later one's strokes are kept, and the better one's score" {
  set_time_limit(120s)
  first = open_tab("/")
  second = open_tab("/")
  play_keys(first, "ru")
  play_keys(second, "rlru")
  play_keys(first, "ld d")
  play_keys(second, "ld d")
  expect tally(first) == "2 of 7 strokes left"
  first.reload()
  expect tally(first) == "0 of 7 strokes left"
  expect scores(first) == ["★ Perfect in 5"]
}

test "Undo in a tab that has no strokes doesn't erase another tab's" {
  playing = open_tab("/")
  idle = open_tab("/")
  play_keys(playing, "rul")
  idle.press("z")
  playing.reload()
  expect tally(playing) == "4 of 7 strokes left"
}

// Saves a stroke on each of the first two pads, as another tab would. A tab that's frozen, or in
// the back/forward cache, doesn't hear of that.
fn save_elsewhere(tab: BrowserTab, is_heard: Bool) -> Progress {
  var elsewhere = Progress()
  elsewhere.record(Attempt(played(pads[1], "L")))
  elsewhere.record(Attempt(played(pads[0], "U")))
  tab.store(:local, "progress", json.encode(elsewhere), is_heard: is_heard)
  elsewhere
}

fn stored_progress(tab: BrowserTab) -> Progress {
  json.decode<Progress>(tab.stored(:local, "progress") else panic("nothing is saved"))
}

test "a key replaces another tab's strokes only if it changes this tab's" {
  set_time_limit(120s)
  is_heard = each(true, false)
  tab = open_tab("/")
  for command in commands() {
    if tab.is_enabled("Restart") { restart_pad(tab) }
    elsewhere = save_elsewhere(tab, is_heard)
    tab.press(command.keys.replace("mod", "ctrl"))
    wait_for_hint()
    is_unchanged = tally(tab) == "7 of 7 strokes left"
    expect (stored_progress(tab).drawn == elsewhere.drawn) == is_unchanged
  }
}

test "tearing, shading and opening a pad all leave another tab's strokes" {
  set_time_limit(120s)
  tab = open_tab("/")
  play_keys(tab, "ruld")
  elsewhere = save_elsewhere(tab, each(true, false))
  play_keys(tab, " ")
  open_pad(tab, each("First Impression", "Bear Down"))
  expect stored_progress(tab).drawn == elsewhere.drawn
  expect tab.count(drawn_boxes) == 1
}

// A game in each phase that a save can hold. The first two are finished, and the last is untouched.
const saved_games = ["rlruld d", "LDrU ll u", "rlrlrl", "u", "rulD", ""]

// Those that are still being drawn have a kept stroke too.
fn saved_attempt(index: Int) -> Attempt {
  var left = Attempt(played(pads[index], saved_games[index]))
  if left.draw(moves("d")[0]) { left.rewind(left.game.strokes.size - 1) }
  left
}

expect List.filled_by(saved_games.size, i => saved_attempt(i).kept.size) == [0, 0, 0, 1, 0, 1]

fn open_with_saved_games() -> (BrowserTab, Progress) {
  var before = Progress()
  for i in 0..saved_games.size { before.record(saved_attempt(i)) }
  (open_with_save(before), before)
}

// The page shows this pad's saved game, and every pad has the strokes and the score that it had.
fn check_untouched(tab: BrowserTab, before: Progress, index: Int) {
  left = played(pads[index], saved_games[index])
  expect tally(tab) == "{left.strokes_left()} of {left.pad.allowance} strokes left"
  expect tab.attribute(board, "aria-label") == words.description(left)
  expect prompt(tab) == words.prompt(left)
  expect tab.count(css(".stamp")) == if index < 2 { 1 } else { 0 }
  after = stored_progress(tab)
  expect after.drawn == before.drawn and after.kept == before.kept and after.best == before.best
}

test "opening a pad, in any phase and by either way, changes no strokes and no score" {
  set_time_limit(120s)
  (tab, before) = open_with_saved_games()
  for index in reverse 0..saved_games.size {
    // The second time, the pad is open already.
    for _ in 0..2 {
      open_pad(tab, pads[index].title)
      check_untouched(tab, before, index)
    }
  }

  for index in 1..=2 {
    tab.click("Next pad")
    check_untouched(tab, before, index)
  }
}

expect List.filled_by(saved_games.size, i => played(pads[i], saved_games[i]).phase())
  == [:finished, :finished, :out_of_strokes, :drawing, :page_solved, :drawing]

const question = "Restart this pad?"

test "R asks first, and Enter or Escape keeps the strokes" {
  set_time_limit(120s)
  tab = open_game("Palimpsest", "DLd rUlD Ud lr", is_animated: true)
  for answer in ["enter", "escape"] {
    tab.press("r")
    expect tab.is_visible(question) and tab.is_focused("Keep my strokes")
    tab.press("z")
    tab.press("left")
    expect tab.is_visible(question)
    tab.press(answer)
    expect not tab.is_visible(question)
    expect tally(tab) == "2 of 13 strokes left" and top_sheet(tab) == "Thursday"
  }

  tab.reload()
  expect tally(tab) == "2 of 13 strokes left"
}

test "Start again takes back every stroke and keeps the score, and with none R asks nothing" {
  tab = open_tab("/")
  tab.press("r")
  expect not tab.is_visible(question)
  play_keys(tab, "ruld d")
  tab.click("Restart")
  expect tab.is_visible(question)
  tab.click("Start again")
  expect tally(tab) == "7 of 7 strokes left" and top_sheet(tab) == "Monday"
  tab.reload()
  expect tally(tab) == "7 of 7 strokes left" and top_sheet(tab) == "Monday"
  expect scores(tab) == ["★ Perfect in 5"]
}

test "no key takes back more than one stroke, on screen or saved" {
  set_time_limit(120s)
  tab = open_tab("/")
  play_keys(tab, "rlr")
  for command in commands() {
    before = tab.count(drawn_boxes)
    tab.press(command.keys.replace("mod", "ctrl"))
    wait_for_hint()
    tab.press("escape")
    after = tab.count(drawn_boxes)
    expect before >= 2 and after >= before - 1
    expect stored_progress(tab).resume(pads[0]).game.strokes.size == after
  }
}

test "while the question is open no key does anything, and declining saves nothing" {
  set_time_limit(120s)
  tab = open_tab("/")
  play_keys(tab, "rul")
  elsewhere = save_elsewhere(tab, false)
  before = tab.screen()
  for command in commands() {
    tab.press("r")
    tab.press(command.keys.replace("mod", "ctrl"))

    // Any sooner, this would be a double click with the last answer.
    wait(600ms)
    tab.click("Keep my strokes")
    expect tab.screen() == before
    expect stored_progress(tab).drawn == elsewhere.drawn
  }
}

test "kept strokes alone are enough for Restart to ask, and Start again drops them" {
  tab = open_tab("/")
  play_keys(tab, "ud")
  for key in ["z", "z"] { tab.press(key) }
  tab.reload()
  tab.click("Restart")
  tab.click("Keep my strokes")
  expect spelled(stored_progress(tab).resume(pads[0]).kept) == "ud"
  restart_pad(tab)
  expect stored_progress(tab).resume(pads[0]).is_blank() and tab.is_disabled("Restart")
}

test "one stroke is changed, and Redo all finishes the pad and earns its star" {
  set_time_limit(120s)
  tab = open_game("Bear Down", "lDrU ll u", is_animated: true)
  expect pencil(tab) == "Wednesday, column 2, row 2"
  go_back_to_start(tab)
  play_keys(tab, "L")
  expect kept(tab) == "Mon: DrU ll u"
  tab.click("Redo all")
  expect prompt(tab) == "Finished in 7 strokes, the fewest possible."
  expect tab.is_disabled("Redo") and tab.is_disabled("Redo all")
  tab.reload()
  expect tab.texts(shelf_button) == ["Pad 2 of 12"] and scores(tab) == ["★ Perfect in 7"]
}

test "Redo shades a sheet that was torn off by hand, and the keys outlive its button" {
  tab = open_tab("/")
  play_keys(tab, "ruld u")
  for key in ["z", "z", "y"] { tab.press(key) }
  tab.click("Tear it off")
  tab.click("Redo")
  expect pencil(tab) == "Tuesday, column 3, row 2" and prompt(tab).starts_with("The pale grooves")
  expect tab.is_disabled("Redo")
  tab.press("z")
  expect tally(tab) == "3 of 7 strokes left"
}

test "a Redo that's blocked or disabled doesn't erase another tab's strokes" {
  set_time_limit(120s)
  var left = Attempt(played(pads[11], "DLd rUlD Ud"))
  left.rewind(0)
  is_blocked = each(true, false)
  left.draw(moves(if is_blocked { "d" } else { "u" })[0])
  _ = left.redo_first(8)
  var before = Progress()
  before.record(left)
  tab = open_with_save(before)
  elsewhere = save_elsewhere(tab, false)
  for key in ["y", "a"] { tab.press(key) }
  expect prompt(tab).starts_with("A wall") == is_blocked and tab.is_enabled("Redo") == is_blocked
  expect stored_progress(tab) == elsewhere
}
