// Whole sittings in which a stroke's pressure is switched from the tally.
import test_tabs { BrowserTab, css, role, wait }
import ./page_helpers {
  ask_hint, box, color_on, dented, drawn, drawn_boxes, flat, kept, open_game, overflow, pencil,
  play_keys, press_times, prompt, put_finger_on, scores, tally,
}

with test_tabs

// On Bear Down, whether Wednesday's small page has a dent in row 2, between columns 1 and 2.
fn has_dent_on_wednesday(tab: BrowserTab) -> Bool {
  color = color_on(tab, 2, 160.0, 300.0)
  expect color == dented or color == flat
  color == dented
}

test "a right click switches an earlier day's stroke, and the player carries on" {
  set_time_limit(120s)
  tab = open_game("Bear Down", "lDrU ll")
  expect not has_dent_on_wednesday(tab)
  tab.right_click(box(1))
  expect drawn(tab) == "Mon: LDrU ll" and tally(tab) == "2 of 8 strokes left"
  expect prompt(tab) == "Tuesday is done." and tab.attribute("Light", "aria-pressed") == "true"
  expect has_dent_on_wednesday(tab)
  play_keys(tab, " u")
  expect prompt(tab) == "Finished in 7 strokes, the fewest possible."
}

test "a switch draws no kept stroke, and a kept stroke can't be switched" {
  set_time_limit(120s)
  tab = open_game("Palimpsest", "DLd rUlD Ud lr l")
  press_times(tab, "z", 5)
  for number in [7, 8] {
    tab.right_click(box(number))
    expect drawn(tab) == "Mon: DLd rUld" and tally(tab) == "6 of 13 strokes left"
    expect kept(tab) == "Wed: Ud lr l" and pencil(tab) == "Wednesday, column 1, row 6"
    expect prompt(tab) == "The pale grooves will catch the pencil and steer it."
  }

  tab.press("a")
  expect prompt(tab) == "Thursday is done." and tally(tab) == "3 of 13 strokes left"
}

test "a finished pad's strokes can be switched, and Undo keeps one at its new pressure" {
  set_time_limit(120s)
  tab = open_game("The Long Way Round", "drul u")
  tab.right_click(box(1))
  tab.right_click(box(5))
  expect drawn(tab) == "Mon: Drul U" and tab.attribute("Light", "aria-pressed") == "true"
  expect prompt(tab) == "Finished in 5 strokes, the fewest possible."
  expect scores(tab) == ["★ Perfect in 5"]
  tab.press("z")
  expect kept(tab) == "Tue: U"
}

test "a switch stops where Redo all would, and costs neither a stroke nor the star" {
  set_time_limit(120s)
  tab = open_game("Palimpsest", "DLd rUlD Ud lr l")
  tab.right_click(box(1))
  expect prompt(tab) == "That stroke now ends somewhere else."
  tab.reload()
  expect drawn(tab) == "Mon: dLd rUlD U" and pencil(tab) == "Wednesday, column 2, row 4"
  expect kept(tab) == "Wed: d lr l" and tally(tab) == "5 of 13 strokes left"
  expect scores(tab) == ["★ Perfect in 12"]
  tab.right_click(box(1))
  tab.press("a")
  expect drawn(tab) == "Mon: DLd rUlD Ud lr l" and prompt(tab).starts_with("Finished in 12")
}

test "a switch leaves it to the player to reach a ring that would drop strokes" {
  set_time_limit(120s)
  tab = open_game("Palimpsest", "DLd rUlD Ud lr l")
  tab.right_click(box(7))
  expect prompt(tab) == "Redo would now reach the ring, and drop the day's other strokes."
  if each(false, true) { tab.reload() }
  expect drawn(tab) == "Mon: DLd rUld Ud" and kept(tab) == "Thu: lr l"
  tab.press("y")
  expect prompt(tab) == "Thursday is done." and kept(tab) == "Fri: l"
}

test "switching back redoes none of the strokes that the first switch kept" {
  set_time_limit(120s)
  tab = open_game("Palimpsest", "DLd rUlD Ud lr l")
  for _ in 0..2 { tab.right_click(box(1)) }
  expect drawn(tab) == "Mon: DLd rUlD U" and kept(tab) == "Wed: d lr l"
  expect pencil(tab) == "Wednesday, column 2, row 2"
  expect prompt(tab) == "That stroke now ends somewhere else."
  tab.press("a")
  expect prompt(tab) == "Finished in 12 strokes, the fewest possible."
}

test "the warning about the ring ends with a switch back, or with a reload" {
  set_time_limit(120s)
  tab = open_game("Palimpsest", "DLd rUlD Ud lr l")
  tab.right_click(box(7))
  if each(true, false) {
    tab.right_click(box(7))
    expect drawn(tab) == "Mon: DLd rUlD Ud" and pencil(tab) == "Thursday, column 5, row 4"
    expect prompt(tab) == "The pale grooves will catch the pencil and steer it."
  } else {
    tab.reload()
    expect drawn(tab) == "Mon: DLd rUld Ud" and prompt(tab) == "Wednesday is done."
  }

  expect kept(tab) == "Thu: lr l"
}

test "a switch that finishes the pad earns its score" {
  set_time_limit(120s)
  tab = open_game("Bear Down", "lDrU ll u")
  expect scores(tab).is_empty()
  tab.right_click(box(1))
  expect prompt(tab) == "Finished in 7 strokes, the fewest possible."
  expect scores(tab) == ["★ Perfect in 7"]
}

test "P switches the drawn box that has the focus, even with no strokes left" {
  set_time_limit(120s)
  tab = open_game("First Impression", "udududu")
  tab.press_in(box(3), "p")
  expect drawn(tab) == "Mon: udUdudu" and tally(tab) == "0 of 7 strokes left"
  expect kept(tab) == "" and overflow(tab) == ""
  tab.press("p")
  expect drawn(tab) == "Mon: udududu"
  tab.press("p")
  tab.reload()
  expect drawn(tab) == "Mon: udUdudu"
  tab.press_in("Hint", "p")
  expect drawn(tab) == "Mon: udUdudu"
}

test "P acts once if it's held down, and not with Ctrl, on a kept box or under the pointer" {
  set_time_limit(120s)
  tab = open_game("First Impression", "rul")
  tab.press("z")
  tab.hover(box(1))
  tab.press("p")
  tab.press_in(box(3), "p")
  tab.press_in(box(1), "ctrl+p")
  expect drawn(tab) == "Mon: ru" and kept(tab) == "Mon: l"
  tab.key_down("p")
  tab.key_repeat("p")
  tab.key_up("p")
  expect drawn(tab) == "Mon: Ru"

  // The other keys still work from there.
  tab.press("y")
  expect drawn(tab) == "Mon: Rul"
}

test "the box keeps the focus when P brings up a button under the pad" {
  set_time_limit(120s)
  tab = open_game("Bear Down", "lDrU ll u")
  tab.press_in(box(1), "p")
  expect tab.is_visible("Next pad") and tab.is_focused(box(1))
  tab.press("p")
  expect not tab.is_visible("Next pad") and tab.is_focused(box(1))
}

test "a switch puts away a hint that was for the old dents" {
  set_time_limit(120s)
  tab = open_game("First Impression", "udududu")
  expect ask_hint(tab) == "The pad can't be finished from here."
  tab.press_in(box(1), "p")
  expect prompt(tab).starts_with("You're out of strokes.") and tab.is_focused(box(1))
}

test "a finger that's held on a box switches it once, and a tap still goes back" {
  set_time_limit(120s)
  tab = open_game("Bear Down", "LD", pointer: :finger)
  expect has_dent_on_wednesday(tab)
  put_finger_on(tab, 1)
  wait(2s)
  tab.finger_up()
  expect drawn(tab) == "Mon: lD" and tally(tab) == "6 of 8 strokes left" and kept(tab) == ""
  expect not has_dent_on_wednesday(tab)
  tab.tap(box(1))
  wait(1s)
  expect tally(tab) == "8 of 8 strokes left" and kept(tab) == "Mon: lD"
}

test "a hold takes half a second, and a phone's own long press doesn't switch it again" {
  set_time_limit(120s)
  tab = open_game("Bear Down", "LD", pointer: :finger)
  put_finger_on(tab, 1)
  wait(450ms)
  tab.fire_event(box(1), "contextmenu")
  expect drawn(tab) == "Mon: LD"
  wait(100ms)
  expect drawn(tab) == "Mon: lD"
  tab.fire_event(box(1), "contextmenu")
  expect drawn(tab) == "Mon: lD"
  tab.finger_up()
  tab.fire_event(box(1), "contextmenu")
  expect drawn(tab) == "Mon: lD"

  // A mouse and the keys work on that box afterwards.
  if each(false, true) {
    tab.right_click(box(1))
    expect drawn(tab) == "Mon: LD"
  } else {
    tab.press_in(box(1), "enter")
    expect kept(tab) == "Mon: lD"
  }
}

test "a finger that scrolls, or is called away, or rests on a kept box, switches nothing" {
  set_time_limit(120s)
  tab = open_game("Bear Down", "LDr", pointer: :finger)
  tab.press("z")
  put_finger_on(tab, 3)
  wait(1s)
  tab.cancel_touch()
  put_finger_on(tab, 2)
  tab.cancel_touch()
  put_finger_on(tab, 1)
  top = tab.bounding_box(css("main")).y
  tab.finger_move(box(1), 20.0, -60.0)
  wait(1s)
  tab.finger_up()
  expect tab.bounding_box(css("main")).y < top
  expect drawn(tab) == "Mon: LD" and kept(tab) == "Mon: r"
}

test "a hold is dropped if the game changes under it, or a question covers it" {
  set_time_limit(120s)
  (key, number, left) = each(("z", 1, "Mon: L"), ("z", 2, "Mon: L"), ("r", 1, "Mon: LD"))
  tab = open_game("Bear Down", "LD", pointer: :finger)
  put_finger_on(tab, number)
  tab.press(key)
  wait(1s)
  expect drawn(tab) == left
}

test "a hold whose switch changes the top sheet leaves its box under the finger, and ends quietly" {
  set_time_limit(120s)
  tab = open_game("Palimpsest", "DLd rUlD Ud lr l", pointer: :finger)
  put_finger_on(tab, 1)
  before = tab.bounding_box(box(1))
  wait(1s)
  expect tab.bounding_box(box(1)) == before
  tab.finger_up()
  expect drawn(tab) == "Mon: dLd rUlD U" and kept(tab) == "Wed: d lr l"
}

test "a mouse that's held on a box only clicks it" {
  tab = open_game("First Impression", "ru")
  tab.hover(box(2))
  tab.pointer_down()
  wait(1s)
  tab.pointer_up()
  expect drawn(tab) == "Mon: r" and kept(tab) == "Mon: u"
}

test "a drawn box's tooltip and the help say how to switch, and a kept box's tooltip doesn't" {
  set_time_limit(120s)
  tab = open_game("First Impression", "rUl")
  tab.press("z")
  tips = [1, 2, 3].flat_map(number => {
    tab.hover(box(number))
    wait(1s)
    tab.texts(role(:tooltip))
  })

  how = "right-click it, hold a finger on it, or focus it and press P."
  expect tips == [
    "Take back from stroke 1: light right on Monday. To switch it to hard, {how}",
    "Take back from stroke 2: hard up on Monday. To switch it to light, {how}",
    "Redo as far as stroke 3: light left on Monday",
  ]

  tab.click("How to play")
  expect tab.has_text(
    css("dialog ul"),
    "right-click its box in the tally, hold a finger on it, or press P",
  )
  tab.click(css("dialog summary"))
  expect tab.has_text(css("dialog details"), "Switch the focused stroke's pressure")
}

test "a drawn box's tooltip covers no other box" {
  set_time_limit(120s)
  tab = open_game("Palimpsest", "lrlrlrlrlrlrl")
  for number in [1, 7, 8, 13] {
    tab.hover(box(number))
    wait(1s)
    tip = tab.bounding_box(role(:tooltip))
    expect not tab.bounding_boxes(drawn_boxes).any(it => it.overlaps(tip))
  }
}
