// What a reload or the shelf brings back. two_tabs.tests has what happens with two tabs at once.
import test_tabs { BrowserTab, css, open_tab }
import ./attempt { Attempt }
import ./helpers { moves, played }
import ./pads { pads }
import ./page_helpers {
  ask_hint, board, drawn, kept, look_at, open_game, open_pad, open_with_save, play_keys, prompt,
  restart_pad, settle, shelf_button, stored_progress, tally, top_sheet,
}
import ./progress { Progress }
import ./words

with test_tabs

// Each way to take strokes back, and what it leaves to spend and to redo once five have been made.
table WayBack    | strokes_left: Int | kept: Str {
  undo_key       | 3                 | "Mon: r"
  usual_undo_key | 3                 | "Mon: r"
  undo_button    | 3                 | "Mon: r"
  tally_box      | 6                 | "Mon: lrlr"
  hint           | 4                 | "Mon: lr"
  restart_key    | 7                 | ""
  restart_button | 7                 | ""
}

test "strokes that were taken back stay undrawn after a reload, and kept unless by Restart" {
  set_time_limit(120s)
  way = WayBack.all[each(0..WayBack.all.size)]
  tab = open_tab("/")
  play_keys(tab, "rlrlr")
  match way {
    :undo_key => tab.press("z")
    :usual_undo_key => tab.press("ctrl+z")
    :undo_button => tab.click("Undo")
    :tally_box => tab.click("Take back from stroke 2: light left on Monday")
    :hint => {
      ask_hint(tab)
      tab.click("Take back 2 strokes")
    }
    :restart_key => {
      tab.press("r")
      tab.click("Start again")
    }
    :restart_button => restart_pad(tab)
  }

  expect tally(tab) == "{way.strokes_left} of 7 strokes left" and kept(tab) == way.kept
  tab.reload()
  expect tally(tab) == "{way.strokes_left} of 7 strokes left" and kept(tab) == way.kept
}

test "a reload brings back the dents of the strokes that stayed drawn, and no others" {
  tab = open_tab("/")
  play_keys(tab, "Rlu")
  tab.press("z")
  tab.reload()
  play_keys(tab, "ruld ")
  settle(tab)
  expect look_at(tab, 405.0, 587.0) == :paper and look_at(tab, 140.0, 420.0) == :shading
}

test "a reload returns to just after the last stroke, even on a finished pad" {
  tab = open_tab("/")
  play_keys(tab, "ruld ")
  tab.reload()
  expect prompt(tab) == "Monday is done."
  play_keys(tab, " d")
  tab.reload()
  expect prompt(tab) == "Finished in 5 strokes, the fewest possible."
}

test "a reload returns to a pad that was opened and not yet drawn on" {
  tab = open_tab("/")
  play_keys(tab, "r")
  open_pad(tab, "Crossroads")
  tab.reload()
  expect tab.is_visible("Pad 5 of 12") and drawn(tab) == ""
}

test "a pad is found as it was left, after a reload or a look at another" {
  tab = open_game("Bear Down", "LDrU l", is_animated: true)
  tab.reload()
  expect tally(tab) == "3 of 8 strokes left" and drawn(tab) == "Mon: LDrU l"
  open_pad(tab, "First Impression")
  expect tally(tab) == "7 of 7 strokes left"
  open_pad(tab, "Bear Down")
  play_keys(tab, "l u")
  expect prompt(tab) == "Finished in 7 strokes, the fewest possible."
}

test "a finished pad is found finished, and its last stroke can still be undone" {
  tab = open_tab("/")
  play_keys(tab, "rlruld d")
  open_pad(tab, "Bear Down")
  tab.reload()
  open_pad(tab, "First Impression")
  expect prompt(tab) == "Finished in 7 strokes. It can be done in 5."
  expect top_sheet(tab) == "Tuesday" and tab.texts(css(".stamp")) == ["Finished"]
  expect drawn(tab) == "Mon: rlruld d"
  tab.click("Undo")
  expect tally(tab) == "1 of 7 strokes left" and top_sheet(tab) == "Tuesday"
  expect prompt(tab) == "The pale grooves will catch the pencil and steer it."
}

test "saved moves that can't be read, or can't be made, are left out" {
  tab = open_tab("/")
  tab.store(:local, "progress", "not JSON")
  tab.reload()
  expect tally(tab) == "7 of 7 strokes left"

  right = `{"heading": "right", "pressure": "hard"}`
  attempts = `"attempts": {"First Impression": [` + "{right}, {right}" + `]}`
  tab.store(:local, "progress", `{"last_pad": "Gone", ` + attempts + `}`)
  tab.reload()
  expect tally(tab) == "6 of 7 strokes left"
}

test "a damaged save starts afresh, and its text is copied aside at the next save" {
  tab = open_tab("/")
  play_keys(tab, "ruld d")
  tab.store(:local, "progress", "not JSON")
  tab.reload()
  expect tally(tab) == "7 of 7 strokes left"
  tab.click(shelf_button)
  expect tab.is_visible("0 of 12 finished, 0 in the fewest strokes")
  tab.press("escape")
  expect tab.stored(:local, "progress.unread") is none
  play_keys(tab, "r")
  tab.reload()
  expect drawn(tab) == "Mon: r" and tab.stored(:local, "progress.unread") == "not JSON"
}

test "a pad can be played when the browser has no room to save it" {
  tab = open_tab("/")
  tab.set_storage_full(true)
  play_keys(tab, "u")
  tab.press("z")
  play_keys(tab, "ruld d")
  expect prompt(tab) == "Finished in 5 strokes, the fewest possible."
}

test "strokes that couldn't be saved outlast a look at another pad" {
  tab = open_tab("/")
  tab.set_storage_full(true)
  play_keys(tab, "rul")
  open_pad(tab, "Bear Down")
  open_pad(tab, "First Impression")
  expect tally(tab) == "4 of 7 strokes left"
}

// A game in each phase that a save can hold. The first two are finished, and the last is untouched.
const saved_games = ["rlruld d", "LDrU ll u", "rlrlrl", "u", "rulD", ""]

// Those that are still being drawn have a kept stroke too.
fn saved_attempt(index: Int) -> Attempt {
  var left = Attempt(played(pads[index], saved_games[index]))
  if left.draw(moves("d")[0]) { left.rewind(left.game.strokes.size - 1) }
  left
}

expect List.filled_by(saved_games.size, i => saved_attempt(i).kept.size) == [0, 0, 0, 1, 0, 1]

fn open_with_saved_games() -> (BrowserTab, Progress) {
  var before = Progress()
  for i in 0..saved_games.size { before.record(saved_attempt(i)) }
  (open_with_save(before), before)
}

// The page shows this pad's saved game, and every pad has the strokes and the score that it had.
fn check_untouched(tab: BrowserTab, before: Progress, index: Int) {
  left = played(pads[index], saved_games[index])
  expect tally(tab) == "{left.strokes_left()} of {left.pad.allowance} strokes left"
  expect tab.attribute(board, "aria-label") == words.description(left)
  expect prompt(tab) == words.prompt(left)
  expect tab.count(css(".stamp")) == if index < 2 { 1 } else { 0 }
  after = stored_progress(tab)
  expect after.drawn == before.drawn and after.kept == before.kept and after.best == before.best
}

test "opening a pad, in any phase and by either way, changes no strokes and no score" {
  set_time_limit(120s)
  (tab, before) = open_with_saved_games()
  for index in reverse 0..saved_games.size {
    // The second time, the pad is open already.
    for _ in 0..2 {
      open_pad(tab, pads[index].title)
      check_untouched(tab, before, index)
    }
  }

  for index in 1..=2 {
    tab.click("Next pad")
    check_untouched(tab, before, index)
  }
}

expect List.filled_by(saved_games.size, i => played(pads[i], saved_games[i]).phase())
  == [:finished, :finished, :out_of_strokes, :drawing, :page_solved, :drawing]
