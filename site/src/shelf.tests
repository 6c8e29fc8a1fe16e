import test_tabs { css, open_tab }
import ./page_helpers { open_game, play_keys, prompt, restart_pad, scores, settle, shelf_button }

with test_tabs

test "a finished pad is stamped, and the shelf keeps its best score" {
  tab = open_tab("/")
  play_keys(tab, "rlruld d")
  settle(tab)
  expect prompt(tab) == "Finished in 7 strokes. It can be done in 5."
  expect tab.texts(css(".stamp")) == ["Finished"]
  tab.click("Next pad")
  expect tab.texts(shelf_button) == ["Pad 2 of 12"] and scores(tab) == ["Finished in 7"]
  tab.click(shelf_button)
  expect tab.is_visible("1 of 12 finished, 0 in the fewest strokes")
}

test "a pad that's only partly done has no stamp and no score" {
  tab = open_tab("/")
  play_keys(tab, each("ruld", "rlruld u"))
  settle(tab)
  expect tab.count(css(".stamp")) == 0
  tab.click(shelf_button)
  expect tab.is_visible("0 of 12 finished, 0 in the fewest strokes")
  expect tab.texts(css(".cover small"))[..2] == ["2 pages, 7 strokes", "3 pages, 8 strokes"]
}

test "a second try in the fewest strokes earns the star that the first one missed" {
  tab = open_tab("/")
  play_keys(tab, "rlruld d")
  restart_pad(tab)
  play_keys(tab, "ruld d")
  tab.reload()
  expect scores(tab) == ["★ Perfect in 5"]
}

test "the fewest strokes earn a star, which a worse try doesn't take away" {
  tab = open_tab("/")
  play_keys(tab, "ruld d")
  settle(tab)
  expect tab.texts(css(".stamp")) == ["★ Perfect ★"]
  restart_pad(tab)
  play_keys(tab, "rlruld d")
  expect tab.texts(shelf_button) == ["Pad 1 of 12"] and scores(tab) == ["★ Perfect in 5"]
  tab.click(shelf_button)
  expect tab.is_visible("1 of 12 finished, 1 in the fewest strokes")
}

test "the last pad leads back to the shelf" {
  tab = open_game("Palimpsest", "DLd rUlD Ud lr l", is_animated: true)
  tab.click("See all pads")
  expect tab.texts(css(".score")) == ["★ Perfect in 12"]
}
