// The ways of asking a box for a switch. switching.tests has what a switch then does.
import test_tabs { css, wait }
import ./page_helpers {
  box, drawn, has_dent_on_wednesday, kept, open_game, overflow, put_finger_on, tally,
}

with test_tabs

test "P switches the drawn box that has the focus, even with no strokes left" {
  set_time_limit(120s)
  tab = open_game("First Impression", "udududu")
  tab.press_in(box(3), "p")
  expect drawn(tab) == "Mon: udUdudu" and tally(tab) == "0 of 7 strokes left"
  expect kept(tab) == "" and overflow(tab) == ""
  tab.press("p")
  expect drawn(tab) == "Mon: udududu"
  tab.press("p")
  tab.reload()
  expect drawn(tab) == "Mon: udUdudu"
  tab.press_in("Hint", "p")
  expect drawn(tab) == "Mon: udUdudu"
}

test "P acts once if it's held down, and not with Ctrl, on a kept box or under the pointer" {
  set_time_limit(120s)
  tab = open_game("First Impression", "rul")
  tab.press("z")
  tab.hover(box(1))
  tab.press("p")
  tab.press_in(box(3), "p")
  tab.press_in(box(1), "ctrl+p")
  expect drawn(tab) == "Mon: ru" and kept(tab) == "Mon: l"
  tab.key_down("p")
  tab.key_repeat("p")
  tab.key_up("p")
  expect drawn(tab) == "Mon: Ru"

  // The other keys still work from there.
  tab.press("y")
  expect drawn(tab) == "Mon: Rul"
}

test "a finger that's held on a box switches it once, and a tap still goes back" {
  set_time_limit(120s)
  tab = open_game("Bear Down", "LD", pointer: :finger)
  expect has_dent_on_wednesday(tab)
  put_finger_on(tab, 1)
  wait(2s)
  tab.finger_up()
  expect drawn(tab) == "Mon: lD" and tally(tab) == "6 of 8 strokes left" and kept(tab) == ""
  expect not has_dent_on_wednesday(tab)
  tab.tap(box(1))
  wait(1s)
  expect tally(tab) == "8 of 8 strokes left" and kept(tab) == "Mon: lD"
}

test "a hold takes half a second, and a phone's own long press doesn't switch it again" {
  set_time_limit(120s)
  tab = open_game("Bear Down", "LD", pointer: :finger)
  put_finger_on(tab, 1)
  wait(450ms)
  tab.fire_event(box(1), "contextmenu")
  expect drawn(tab) == "Mon: LD"
  wait(100ms)
  expect drawn(tab) == "Mon: lD"
  tab.fire_event(box(1), "contextmenu")
  expect drawn(tab) == "Mon: lD"
  tab.finger_up()
  tab.fire_event(box(1), "contextmenu")
  expect drawn(tab) == "Mon: lD"

  // A mouse and the keys work on that box afterwards.
  if each(false, true) {
    tab.right_click(box(1))
    expect drawn(tab) == "Mon: LD"
  } else {
    tab.press_in(box(1), "enter")
    expect kept(tab) == "Mon: lD"
  }
}

test "a finger that scrolls, or is called away, or rests on a kept box, switches nothing" {
  set_time_limit(120s)
  tab = open_game("Bear Down", "LDr", pointer: :finger)
  tab.press("z")
  put_finger_on(tab, 3)
  wait(1s)
  tab.cancel_touch()
  put_finger_on(tab, 2)
  tab.cancel_touch()
  put_finger_on(tab, 1)
  top = tab.bounding_box(css("main")).y
  tab.finger_move(box(1), 20.0, -60.0)
  wait(1s)
  tab.finger_up()
  expect tab.bounding_box(css("main")).y < top
  expect drawn(tab) == "Mon: LD" and kept(tab) == "Mon: r"
}

test "a hold is dropped if the game changes under it, or a question covers it" {
  set_time_limit(120s)
  (key, number, left) = each(("z", 1, "Mon: L"), ("z", 2, "Mon: L"), ("r", 1, "Mon: LD"))
  tab = open_game("Bear Down", "LD", pointer: :finger)
  put_finger_on(tab, number)
  tab.press(key)
  wait(1s)
  expect drawn(tab) == left
}

test "a hold whose switch changes the top sheet leaves its box under the finger, and ends quietly" {
  set_time_limit(120s)
  tab = open_game("Palimpsest", "DLd rUlD Ud lr l", pointer: :finger)
  put_finger_on(tab, 1)
  before = tab.bounding_box(box(1))
  wait(1s)
  expect tab.bounding_box(box(1)) == before
  tab.finger_up()
  expect drawn(tab) == "Mon: dLd rUlD U" and kept(tab) == "Wed: d lr l"
}

test "a mouse that's held on a box only clicks it" {
  tab = open_game("First Impression", "ru")
  tab.hover(box(2))
  tab.pointer_down()
  wait(1s)
  tab.pointer_up()
  expect drawn(tab) == "Mon: r" and kept(tab) == "Mon: u"
}
