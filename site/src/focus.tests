// Where the focus is left, and so what Enter, Space and P act on.
import test_tabs { BrowserTab, css, open_tab, wait }
import ./page_helpers {
  board, box, click_at, drawn, drawn_boxes, go_back_to_start, kept, open_game, play_keys, prompt,
  put_finger_on, spot_on_pad, top_sheet, wait_for_hint,
}

with test_tabs

test "Enter carries a keyboard player between pages, and on to the next pad" {
  tab = open_tab("/")
  for key in ["right", "up", "left", "down", "enter", "enter", "down", "enter"] { tab.press(key) }
  expect tab.is_visible("Pad 2 of 12")
}

test "after a right click Enter tears and shades, and after P it goes back to that box" {
  set_time_limit(120s)
  tab = open_game("Bear Down", "lDrU ll")
  if each(true, false) {
    tab.right_click(box(1))
    for key in ["enter", "enter", "up"] { tab.press(key) }
    expect drawn(tab) == "Mon: LDrU ll u"
    expect prompt(tab) == "Finished in 7 strokes, the fewest possible."
  } else {
    tab.press_in(box(5), "p")
    tab.press("enter")
    expect drawn(tab) == "Mon: lDrU" and kept(tab) == "Tue: Ll"
  }
}

test "Enter tears and shades after a click on the pad, and leaves a right-clicked box alone" {
  set_time_limit(120s)
  tab = open_game("First Impression", "ruld")
  tab.click(board)
  tab.press("enter")
  expect top_sheet(tab) == "Tuesday" and tab.is_visible("Shade it")
  tab.click(board)
  tab.press("enter")
  expect prompt(tab) == "The pale grooves will catch the pencil and steer it."
  tab.right_click(box(2))
  for key in ["enter", "space"] { tab.press(key) }
  expect drawn(tab) == "Mon: rUld" and kept(tab) == ""
  tab.press("down")
  expect prompt(tab) == "Finished in 5 strokes, the fewest possible."
}

// None of these takes a stroke back.
type Press = click_pad | tap_pad | right_click_box | hold_box | slip_off_box

fn make_press(tab: BrowserTab, press: Press) {
  // On the first pad, this is beyond the wall that stops "ru".
  spot = spot_on_pad(tab, 610.0, 216.0)
  match press {
    :click_pad => click_at(tab, spot)
    :tap_pad => click_at(tab, spot, pointer: :finger)
    :right_click_box => tab.right_click(box(2))
    :hold_box => {
      put_finger_on(tab, 2)
      wait(600ms)
      tab.finger_up()
    }
    :slip_off_box => {
      tab.hover(box(2))
      tab.pointer_down()
      tab.point_at(box(2), 20.0, -100.0)
      tab.pointer_up()
    }
  }
}

test "after any press on the pad or a box, Enter does what the button under the pad says, or nothing" {
  set_time_limit(120s)
  press = each(Press.click_pad, :tap_pad, :right_click_box, :hold_box, :slip_off_box)
  tab = open_game("First Impression", "ru")
  for focused in [box(1), box(2), "Undo"] {
    tab.focus(focused)
    make_press(tab, press)
    before = tab.screen()
    for key in ["enter", "space"] { tab.press(key) }
    expect tab.screen() == before and tab.count(drawn_boxes) == 2
  }

  for (letters, button, outcome) in [
    ("lrld", "Tear it off", "Rub the page"),
    ("", "Shade it", "The pale grooves"),
    ("u", "How far back?", "The pad can't be finished"),
    ("", "Take back 1 stroke", "The pale grooves"),
    ("d", "Next pad", "Slide the pencil"),
  ] {
    play_keys(tab, letters)
    tab.focus(box(2))
    make_press(tab, press)

    // A switch puts a hint away.
    if button.starts_with("Take") and tab.is_visible("How far back?") { press_enter(tab) }
    expect tab.texts(css(".prompt button")) == [button]
    press_enter(tab)
    expect prompt(tab).starts_with(outcome)
  }
}

// The button may ask for a hint.
fn press_enter(tab: BrowserTab) {
  tab.press("enter")
  wait_for_hint()
}

test "a box that's switched from the keyboard keeps the focus, and answers Enter and Space" {
  set_time_limit(120s)
  tab = open_game("Bear Down", "lDrU ll u")
  for _ in 0..each(0, 2) { tab.right_click(box(1)) }
  tab.focus(box(1))
  is_by_p = each(true, false)
  for brings_up_button in [true, false, true] {
    // The menu key sends this event, with no press of a pointer before it.
    if is_by_p { tab.press("p") } else { tab.fire_event(box(1), "contextmenu") }
    expect tab.is_visible("Next pad") == brings_up_button and tab.is_focused(box(1))
  }

  tab.press(each("enter", "space"))
  expect drawn(tab) == "" and kept(tab) == "Mon: LDrU ll u"
}

test "Space tears and shades after a click on the pad, and P does nothing after a right click" {
  set_time_limit(120s)
  tab = open_game("First Impression", "ruld")
  tab.click(board)
  tab.press("space")
  expect top_sheet(tab) == "Tuesday" and tab.is_visible("Shade it")
  tab.right_click(box(2))
  tab.press("p")
  expect drawn(tab) == "Mon: rUld"
  tab.press("space")
  expect prompt(tab) == "The pale grooves will catch the pencil and steer it."
}

test "a click on a kept box leaves the keys to the button under the pad, or to nothing" {
  set_time_limit(120s)
  tab = open_game("Bear Down", "LDrU ll u")
  go_back_to_start(tab)
  tab.click(box(4))
  tab.press("space")
  expect top_sheet(tab) == "Tuesday" and tab.is_visible("Shade it")
  tab.click(box(5))
  for key in ["enter", "space", "p"] { tab.press(key) }
  expect drawn(tab) == "Mon: LDrU l" and kept(tab) == "Tue: l u"
}
