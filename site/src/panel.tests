import test_tabs { open_tab }
import ./page_helpers { drawn, play_keys, prompt, tally }

with test_tabs

test "the pressure that's chosen lasts until another is" {
  tab = open_tab("/")
  tab.click("Hard")
  tab.press("right")
  tab.press("up")
  expect tab.attribute("Hard", "aria-pressed") == "true"
  tab.click("Light")
  tab.press("left")
  expect drawn(tab) == "Mon: RUl"
}

test "Undo puts back a sheet that was just torn off" {
  tab = open_tab("/")
  play_keys(tab, "ruld")
  tab.click("Tear it off")
  tab.click("Undo")
  expect tally(tab) == "4 of 7 strokes left"
  play_keys(tab, "d")
  expect prompt(tab) == "Monday is done."
}
