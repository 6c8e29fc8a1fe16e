import test_tabs { css, open_tab }
import ./page_helpers { open_pad, play_keys }

with test_tabs

test "the first pad is played from start to finish" {
  tab = open_tab("/")
  for key in ["right", "up", "left", "down"] { tab.press(key) }
  expect tab.is_visible("Monday is done.")
  tab.click("Tear it off")
  tab.click("Shade it")
  expect tab.attribute(css("#board"), "aria-label")
    == "Tuesday's maze. The pencil is at column 3, row 3, and the ring is at column 1, row 4. Open ways: up, down."
  tab.press("down")
  expect tab.is_visible("Finished in 5 strokes, the fewest possible.")
}

test "the sound stays off once it has been turned off" {
  tab = open_tab("/")
  expect tab.attribute("Sound", "aria-pressed") == "true"
  tab.click("Sound")
  tab.reload()
  expect tab.attribute("Sound", "aria-pressed") == "false"
}

test "keys make no strokes behind the rules, and work again once those are closed" {
  tab = open_tab("/")
  tab.click("How to play")
  tab.press("right")
  expect tab.is_visible("If they tie, it goes straight on.")
  tab.press("escape")
  expect tab.count(css(".spent")) == 0
  tab.press("right")
  expect tab.count(css(".spent")) == 1
}

test "a key that's held down acts only once" {
  tab = open_tab("/")
  play_keys(tab, "rul")
  tab.key_down("z")
  tab.key_repeat("z")
  tab.key_up("z")
  expect tab.count(css(".spent")) == 2
}

test "the arrow keys neither tear a sheet off nor draw on one that isn't shaded" {
  tab = open_tab("/")
  play_keys(tab, "ruldd")
  tab.click("Tear it off")
  tab.press("down")
  expect tab.is_visible("Shade it") and tab.count(css(".spent")) == 4
}

test "the thickest pad fits a phone, with the pressures on the first screen" {
  tab = open_tab("/")
  tab.resize(360, 740)
  open_pad(tab, "Palimpsest")
  expect not tab.overflows_horizontally(css("html"))
  for control in ["Hard", "How to play"] {
    box = tab.bounding_box(control)
    expect box.x + box.width <= 360.0 and box.y + box.height <= 740.0
  }
}

test "Enter carries a keyboard player between pages, and on to the next pad" {
  tab = open_tab("/")
  for key in ["right", "up", "left", "down", "enter", "enter", "down", "enter"] { tab.press(key) }
  expect tab.is_visible("Pad 2 of 12")
}

test "clicking about at random breaks nothing" {
  set_time_limit(120s)
  tab = open_tab("/")
  tab.set_frame_rate(4)
  play_keys(tab, "ruld")
  tab.run_random_steps(40)
}
