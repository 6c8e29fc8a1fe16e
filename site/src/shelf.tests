import test_tabs { css, open_tab }
import ./page_helpers {
  drawn, open_game, open_pad, play_keys, prompt, restart_pad, scores, settle, shelf_button, tally,
  top_sheet,
}

with test_tabs

test "a finished pad is stamped, and the shelf keeps its best score" {
  tab = open_tab("/")
  play_keys(tab, "rlruld d")
  settle(tab)
  expect prompt(tab) == "Finished in 7 strokes. It can be done in 5."
  expect tab.texts(css(".stamp")) == ["Finished"]
  tab.click("Next pad")
  expect tab.texts(shelf_button) == ["Pad 2 of 12"] and scores(tab) == ["Finished in 7"]
  tab.click(shelf_button)
  expect tab.is_visible("1 of 12 finished, 0 in the fewest strokes")
}

test "a pad that's only partly done has no stamp and no score" {
  tab = open_tab("/")
  play_keys(tab, each("ruld", "rlruld u"))
  settle(tab)
  expect tab.count(css(".stamp")) == 0
  tab.click(shelf_button)
  expect tab.is_visible("0 of 12 finished, 0 in the fewest strokes")
  expect tab.texts(css(".cover small"))[..2] == ["2 pages, 7 strokes", "3 pages, 8 strokes"]
}

test "a second try in the fewest strokes earns the star that the first one missed" {
  tab = open_tab("/")
  play_keys(tab, "rlruld d")
  restart_pad(tab)
  play_keys(tab, "ruld d")
  tab.reload()
  expect scores(tab) == ["★ Perfect in 5"]
}

test "the fewest strokes earn a star, which a worse try doesn't take away" {
  tab = open_tab("/")
  play_keys(tab, "ruld d")
  settle(tab)
  expect tab.texts(css(".stamp")) == ["★ Perfect ★"]
  restart_pad(tab)
  play_keys(tab, "rlruld d")
  expect tab.texts(shelf_button) == ["Pad 1 of 12"] and scores(tab) == ["★ Perfect in 5"]
  tab.click(shelf_button)
  expect tab.is_visible("1 of 12 finished, 1 in the fewest strokes")
}

test "a pad is found as it was left, after a reload or a look at another" {
  tab = open_game("Bear Down", "LDrU l", is_animated: true)
  tab.reload()
  expect tally(tab) == "3 of 8 strokes left" and drawn(tab) == "Mon: LDrU l"
  open_pad(tab, "First Impression")
  expect tally(tab) == "7 of 7 strokes left"
  open_pad(tab, "Bear Down")
  play_keys(tab, "l u")
  expect prompt(tab) == "Finished in 7 strokes, the fewest possible."
}

test "a finished pad is found finished, and its last stroke can still be undone" {
  tab = open_tab("/")
  play_keys(tab, "rlruld d")
  open_pad(tab, "Bear Down")
  tab.reload()
  open_pad(tab, "First Impression")
  expect prompt(tab) == "Finished in 7 strokes. It can be done in 5."
  expect top_sheet(tab) == "Tuesday" and tab.texts(css(".stamp")) == ["Finished"]
  expect drawn(tab) == "Mon: rlruld d"
  tab.click("Undo")
  expect tally(tab) == "1 of 7 strokes left" and top_sheet(tab) == "Tuesday"
  expect prompt(tab) == "The pale grooves will catch the pencil and steer it."
}

test "two tabs each keep their own game, and neither loses the other's score" {
  first = open_tab("/")
  second = open_tab("/")
  play_keys(first, "ru")
  open_pad(second, "Crossroads")
  play_keys(second, "rulD ru")
  play_keys(first, "ld d")
  expect second.texts(shelf_button) == ["Pad 5 of 12"]
  expect scores(second) == ["★ Perfect in 5", "★ Perfect in 6"]
}

test "saved moves that can't be read, or can't be made, are left out" {
  tab = open_tab("/")
  tab.store(:local, "progress", "not JSON")
  tab.reload()
  expect tally(tab) == "7 of 7 strokes left"

  right = `{"heading": "right", "pressure": "hard"}`
  attempts = `"attempts": {"First Impression": [` + "{right}, {right}" + `]}`
  tab.store(:local, "progress", `{"last_pad": "Gone", ` + attempts + `}`)
  tab.reload()
  expect tally(tab) == "6 of 7 strokes left"
}

test "a damaged save starts afresh, and its text is copied aside at the next save" {
  tab = open_tab("/")
  play_keys(tab, "ruld d")
  tab.store(:local, "progress", "not JSON")
  tab.reload()
  expect tally(tab) == "7 of 7 strokes left"
  tab.click(shelf_button)
  expect tab.is_visible("0 of 12 finished, 0 in the fewest strokes")
  tab.press("escape")
  expect tab.stored(:local, "progress.unread") is none
  play_keys(tab, "r")
  tab.reload()
  expect drawn(tab) == "Mon: r" and tab.stored(:local, "progress.unread") == "not JSON"
}

test "the last pad leads back to the shelf" {
  tab = open_game("Palimpsest", "DLd rUlD Ud lr l", is_animated: true)
  tab.click("See all pads")
  expect tab.texts(css(".score")) == ["★ Perfect in 12"]
}
