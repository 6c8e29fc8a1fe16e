import test_tabs { BrowserTab, css, wait }
import ./page_helpers {
  Pointer, click_at, cover, drawn, go_back_to_start, kept, middle_of, open_game, shelf_button,
  tally,
}
import ./picture/layout { Point, point }

with test_tabs

fn click_twice(tab: BrowserTab, pointer: Pointer, target: Str) {
  spot = middle_of(tab, target)
  click_at(tab, spot, pointer: pointer)
  wait(250ms)
  click_at(tab, spot, pointer: pointer)
  wait(1s)
}

test "a double click on Keep my strokes, or on a cover, draws nothing and drops nothing" {
  set_time_limit(120s)
  pointer = each(Pointer.mouse, Pointer.finger)
  tab = open_game("Bear Down", "lDrU ll", pointer: pointer)
  go_back_to_start(tab)
  for (opener, closer) in [("Restart", "Keep my strokes"), (shelf_button, cover("Bear Down"))] {
    tab.click(opener)
    click_twice(tab, pointer, closer)
    expect tally(tab) == "8 of 8 strokes left" and kept(tab) == "Mon: lDrU ll"
    tab.reload()
    expect tally(tab) == "8 of 8 strokes left" and kept(tab) == "Mon: lDrU ll"
  }
}

test "a double click on Start again draws nothing, but a key at once or a later click does" {
  set_time_limit(120s)
  tab = open_game("Bear Down", "lDrU ll")
  tab.click("Restart")
  click_twice(tab, :mouse, "Start again")
  expect tally(tab) == "8 of 8 strokes left" and drawn(tab) == "" and kept(tab) == ""

  tab.click(shelf_button)
  tab.click(cover("First Impression"))
  tab.press("right")
  expect drawn(tab) == "Mon: r"

  tab.click(shelf_button)
  spot = middle_of(tab, cover("Bear Down"))
  click_at(tab, spot)
  wait(1s)
  click_at(tab, spot)
  expect drawn(tab) == "Mon: u"
}

fn has_dialog(tab: BrowserTab) -> Bool { tab.count(css("dialog")) > 0 }

// What's shown, what's saved, and which button has the focus.
fn state_of(tab: BrowserTab) -> (Text, Text?, List<Text>) {
  (tab.screen(), tab.stored(:local, "progress"), tab.texts(css("button:focus")))
}

test "wherever a click closes a dialog, a second and a third there change nothing" {
  set_time_limit(120s)
  pointer = each(Pointer.mouse, Pointer.finger)
  opener = each(shelf_button, "How to play", "Restart")
  tab = open_game("Bear Down", "lDrU ll", pointer: pointer)
  tab.press("z")
  tab.click(opener)

  // The page's own buttons come first. Those that lie beside the dialog are under its backdrop.
  spots = tab.bounding_boxes(css("button"))
    .map(it => point(it.x + it.width / 2.0, it.y + it.height / 2.0))
  var closings = 0
  for spot in spots.filter(it => it.y < 700.0) {
    if not has_dialog(tab) { tab.click(opener) }
    click_at(tab, spot, pointer: pointer)
    if has_dialog(tab) { continue }
    closings += 1
    after_one = state_of(tab)
    for _ in 0..2 {
      wait(150ms)
      click_at(tab, spot, pointer: pointer)
    }

    wait(1s)
    expect state_of(tab) == after_one
  }

  expect closings >= 1
}

test "only a click within half a second and 30 pixels of the closing one is ignored" {
  set_time_limit(120s)
  pointer = each(Pointer.mouse, Pointer.finger)
  tab = open_game("Bear Down", "l", pointer: pointer)
  for (delay, offset, is_ignored) in [
    (0ms, point(0.0, 0.0), true),
    (480ms, point(-20.0, 20.0), true),
    (520ms, point(0.0, 0.0), false),
    (0ms, point(-23.0, 23.0), false),
  ] {
    tab.press("z")
    tab.click("Restart")
    spot = middle_of(tab, "Keep my strokes")
    click_at(tab, spot, pointer: pointer)
    wait(delay)
    click_at(tab, spot + offset, pointer: pointer)
    expect (drawn(tab) == "") == is_ignored
    if is_ignored { tab.press("left") }
  }
}

test "a click works at once if it was a key that closed the dialog" {
  set_time_limit(120s)
  tab = open_game("Bear Down", "")
  tab.click("How to play")
  spot = middle_of(tab, css("dialog li:last-child"))
  click_at(tab, spot)
  expect has_dialog(tab)
  tab.press("escape")
  click_at(tab, spot)
  expect drawn(tab) == "Mon: d"
}

test "Enter works at once, even after a click that was ignored" {
  set_time_limit(120s)
  tab = open_game("First Impression", "ruld")
  tab.click("Restart")
  spot = middle_of(tab, "Keep my strokes")
  for _ in 0..2 { click_at(tab, spot) }
  tab.press_in("Tear it off", "enter")
  expect tab.is_visible("Shade it")
}

// Returns the spot that was clicked.
fn decline_to_restart(tab: BrowserTab) -> Point {
  tab.click("Restart")
  spot = middle_of(tab, "Keep my strokes")
  click_at(tab, spot)
  spot
}

fn swipe_left_slowly(tab: BrowserTab, from: Point) {
  tab.point_at(css("main"), from.x, from.y)
  tab.pointer_down()
  wait(1s)
  tab.point_at(css("main"), from.x - 80.0, from.y)
  tab.pointer_up()
}

test "a swipe that begins as a second click is ignored, however long it takes" {
  set_time_limit(120s)
  tab = open_game("Bear Down", "lDrU ll")
  go_back_to_start(tab)
  spot = decline_to_restart(tab)
  wait(200ms)
  swipe_left_slowly(tab, spot)
  expect tally(tab) == "8 of 8 strokes left" and kept(tab) == "Mon: lDrU ll"
  swipe_left_slowly(tab, spot)
  expect drawn(tab) == "Mon: l" and kept(tab) == "Mon: DrU ll"
}

test "a click somewhere else works, and ends the wait" {
  set_time_limit(120s)
  tab = open_game("Bear Down", "lDrU ll")
  go_back_to_start(tab)
  spot = decline_to_restart(tab)
  wait(100ms)
  tab.click("Hard")
  wait(100ms)
  click_at(tab, spot)
  expect drawn(tab) == "Mon: D" and kept(tab) == "Tue: ll"
}
