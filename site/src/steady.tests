// Playing moves nothing that a finger may be about to land on.
import test_tabs { BoundingBox, BrowserTab, css, wait }
import ./page_helpers {
  Pointer, box, click_at, go_back_to_start, kept, middle_of, open_game, phones, prompt,
  wait_for_hint, wide_window,
}

with test_tabs

fn scroll(tab: BrowserTab, down: F64) {
  tab.scroll_by(css("main"), 0.0, down)
  wait(1s)
}

// Taps a box without scrolling to it, and expects it to stay put.
fn tap_first_box(tab: BrowserTab) {
  spot = middle_of(tab, box(1))
  click_at(tab, spot, pointer: :finger)
  expect middle_of(tab, box(1)) == spot
}

test "on a phone that's scrolled, Redo stays under the finger to the end of the pad" {
  set_time_limit(120s)
  (width, height) = phones[each(0..phones.size)]
  tab = open_game("Dead Heat", "lurD u lur", pointer: :finger, window: (width, height))
  go_back_to_start(tab)
  scroll(tab, 2000.0)
  if width > height {
    scroll(tab, tab.bounding_box("Redo").y)
    expect tab.bounding_box("Redo").y.abs() < 1.0
  }

  spot = middle_of(tab, "Redo")
  for _ in 0..8 {
    click_at(tab, spot, pointer: :finger)
    wait(700ms)
    expect middle_of(tab, "Redo") == spot
  }

  expect prompt(tab) == "Finished in 8 strokes, the fewest possible."
  tap_first_box(tab)
  expect kept(tab) == "Mon: lurD u lur"
}

test "going back from Palimpsest's last sheet leaves the tally where it is" {
  set_time_limit(120s)
  tab = open_game("Palimpsest", "DLd rUlD Ud lr ", pointer: :finger)
  scroll(tab, 2000.0)
  tap_first_box(tab)
  expect kept(tab) == "Mon: DLd rUlD Ud lr"
}

// The whole page is among them, since one that grows will jump when it shrinks again.
fn places(tab: BrowserTab) -> List<BoundingBox> {
  tab.bounding_boxes(css("main, #board, .pressures button, .tools button, .tally li"))
}

// A test's click would scroll to its button, so this plays by keyboard.
fn press_steadily(tab: BrowserTab, keys: Str) {
  before = places(tab)
  for key in keys.words() {
    tab.press(key)
    if key == "?" { wait_for_hint() }
    expect places(tab) == before
  }
}

const windows = phones[..] + [wide_window]

// At the bottom, a part that changes height moves either those above it or those below. Palimpsest
// has every number of small pages, and keeps the most strokes.
test "nothing moves on any sheet, under any prompt, or as kept strokes overflow the tally" {
  set_time_limit(120s)
  window = windows[each(0..windows.size)]
  pointer = if window == wide_window { Pointer.mouse } else { :finger }
  tab = open_game("Palimpsest", "", pointer: pointer, window: window)
  scroll(tab, 2000.0)
  press_steadily(tab, "h down left l down ? enter enter right h up l left h down enter enter")
  press_steadily(tab, "up l down enter enter left right enter enter left")
  expect prompt(tab).starts_with("Finished")
  press_steadily(tab, "z y " + "z ".repeat(12) + "down a y")
  expect prompt(tab).starts_with("A wall")
  press_steadily(tab, "z ".repeat(8) + "left right ".repeat(6) + "left")
  expect prompt(tab).starts_with("You're out") and tab.is_visible("+9 more")
  press_steadily(tab, "?")
  expect prompt(tab) == "The pad can't be finished from here."
  press_steadily(tab, "enter")
}

test "nothing moves when a switch brings up a button, takes one away or changes the sheet" {
  set_time_limit(120s)
  phone = phones[each(0..phones.size)]
  tab = open_game("Bear Down", "lDrU ll u", pointer: :finger, window: phone)
  for down in [-2000.0, 2000.0] {
    for number in [1, 2] {
      tab.focus(box(number))
      scroll(tab, down)
      press_steadily(tab, "p p a")
    }
  }
}
