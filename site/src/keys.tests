import test_tabs { open_tab }
import ./pads { pads }
import ./page_helpers { drawn, drawn_boxes, play_keys, stored_progress, wait_for_hint }

with test_tabs

test "a key that's held down acts only once" {
  tab = open_tab("/")
  play_keys(tab, "rul")
  tab.key_down("z")
  tab.key_repeat("z")
  tab.key_up("z")
  expect drawn(tab) == "Mon: ru"
}

test "the arrow keys neither tear a sheet off nor draw on one that isn't shaded" {
  tab = open_tab("/")
  play_keys(tab, "ruldd")
  tab.click("Tear it off")
  tab.press("down")
  expect tab.is_visible("Shade it") and drawn(tab) == "Mon: ruld"
}

test "keys make no strokes behind the rules, and work again once those are closed" {
  tab = open_tab("/")
  tab.click("How to play")
  tab.press("right")
  expect tab.is_visible("If they tie, it goes straight on.")
  tab.press("escape")
  expect drawn(tab) == ""
  tab.press("right")
  expect drawn(tab) == "Mon: r"
}

test "no key takes back more than one stroke, on screen or saved" {
  set_time_limit(120s)
  tab = open_tab("/")
  play_keys(tab, "rlr")
  for command in commands() {
    before = tab.count(drawn_boxes)
    tab.press(command.keys.replace("mod", "ctrl"))
    wait_for_hint()
    tab.press("escape")
    after = tab.count(drawn_boxes)
    expect before >= 2 and after >= before - 1
    expect stored_progress(tab).resume(pads[0]).game.strokes.size == after
  }
}
