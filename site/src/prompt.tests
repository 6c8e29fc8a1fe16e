import test_tabs { BrowserTab, wait }
import ./page_helpers { ask_hint, go_back_to_start, open_game, open_pad, play_keys, prompt, tally }

with test_tabs

const elsewhere = "That stroke now ends somewhere else."
const blocked = "A wall blocks the next kept stroke."
const usual = "The pale grooves will catch the pencil and steer it."

// Lightens Palimpsest's first stroke, which first matters on Wednesday.
fn open_with_snag() -> BrowserTab {
  tab = open_game("Palimpsest", "DLd rUlD Ud")
  go_back_to_start(tab)
  play_keys(tab, "d")
  tab.press("a")
  tab
}

test "news of a Redo outlasts all that leaves the game as it is" {
  set_time_limit(120s)
  tab = open_with_snag()
  for news in [elsewhere, blocked] {
    expect prompt(tab) == news
    for key in ["h", "down", "r", "escape"] { tab.press(key) }
    open_pad(tab, "Palimpsest")
    wait(10s)
    expect prompt(tab) == news and tally(tab) == "5 of 13 strokes left"
    tab.press("y")
  }
}

test "news of a Redo ends when the game changes, and doesn't return with the position" {
  set_time_limit(120s)
  tab = open_with_snag()
  tab.press("z")
  expect prompt(tab) == usual
  tab.press("y")
  expect prompt(tab) == usual and tally(tab) == "5 of 13 strokes left"

  tab.press("y")
  expect prompt(tab) == blocked
  open_pad(tab, "Bear Down")
  expect prompt(tab).starts_with("Slide the pencil")
  open_pad(tab, "Palimpsest")
  expect prompt(tab) == usual

  tab.press("y")
  expect prompt(tab) == blocked
  play_keys(tab, "u")
  expect prompt(tab) == usual and tally(tab) == "4 of 13 strokes left"
}

test "of a hint and news of a Redo, the later one shows" {
  set_time_limit(120s)
  tab = open_with_snag()
  for _ in 0..2 {
    expect ask_hint(tab) == "Try a hard stroke up."
    tab.press("y")
    expect prompt(tab) == blocked
  }
}
