import test_tabs { BrowserTab, css, wait }
import ./page_helpers {
  Pointer, drawn, go_back_to_start, hit, kept, middle_of, open_and_play, open_for, open_pad, tally,
}

with test_tabs

const shelf_button = css("nav button:first-child")

fn cover(title: Str) -> Text { css(".cover", showing: title) }

fn hit_twice(tab: BrowserTab, pointer: Pointer, target: Str) {
  spot = middle_of(tab, target)
  hit(tab, pointer, spot)
  wait(250ms)
  hit(tab, pointer, spot)
  wait(1s)
}

test "a double click on Keep my strokes, or on a cover, draws nothing and drops nothing" {
  set_time_limit(120s)
  pointer = each(Pointer.mouse, Pointer.finger)
  tab = open_for(pointer, "Bear Down", "lDrU ll")
  go_back_to_start(tab)
  for (opener, closer) in [("Restart", "Keep my strokes"), (shelf_button, cover("Bear Down"))] {
    tab.click(opener)
    hit_twice(tab, pointer, closer)
    expect tally(tab) == "8 of 8 strokes left" and kept(tab) == "Mon: lDrU ll"
    tab.reload()
    expect tally(tab) == "8 of 8 strokes left" and kept(tab) == "Mon: lDrU ll"
  }
}

test "a double click on Start again draws nothing, but a key at once or a later click does" {
  set_time_limit(120s)
  tab = open_and_play("Bear Down", "lDrU ll")
  tab.click("Restart")
  hit_twice(tab, :mouse, "Start again")
  expect tally(tab) == "8 of 8 strokes left" and drawn(tab) == "" and kept(tab) == ""

  open_pad(tab, "First Impression")
  tab.press("right")
  expect drawn(tab) == "Mon: r"

  tab.click(shelf_button)
  spot = middle_of(tab, cover("Bear Down"))
  hit(tab, :mouse, spot)
  wait(1s)
  hit(tab, :mouse, spot)
  expect drawn(tab) == "Mon: u"
}
