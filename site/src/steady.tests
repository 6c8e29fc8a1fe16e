// Playing moves nothing that a finger may be about to land on.
import test_tabs { BrowserTab, css, wait }
import ./page_helpers { box, go_back_to_start, hit, kept, middle_of, open_for, prompt }

with test_tabs

const phones = [(390, 700), (390, 844), (800, 380)]

fn scroll(tab: BrowserTab, down: F64) {
  tab.scroll_by(css("main"), 0.0, down)
  wait(1s)
}

// Taps a box without scrolling to it, and expects it to stay put.
fn tap_first_box(tab: BrowserTab) {
  spot = middle_of(tab, box(1))
  hit(tab, :finger, spot)
  expect middle_of(tab, box(1)) == spot
}

test "on a phone that's scrolled, Redo stays under the finger to the end of the pad" {
  set_time_limit(120s)
  (width, height) = phones[each(0..phones.size)]
  tab = open_for(:finger, "Dead Heat", "lurD u lur")
  tab.resize(width, height)
  go_back_to_start(tab)
  scroll(tab, 2000.0)
  if width > height {
    scroll(tab, tab.bounding_box("Redo").y)
    expect tab.bounding_box("Redo").y.abs() < 1.0
  }

  spot = middle_of(tab, "Redo")
  for _ in 0..8 {
    hit(tab, :finger, spot)
    wait(700ms)
    expect middle_of(tab, "Redo") == spot
  }

  expect prompt(tab) == "Finished in 8 strokes, the fewest possible."
  tap_first_box(tab)
  expect kept(tab) == "Mon: lurD u lur"
}

test "going back from Palimpsest's last sheet leaves the tally where it is" {
  set_time_limit(120s)
  tab = open_for(:finger, "Palimpsest", "DLd rUlD Ud lr ")
  scroll(tab, 2000.0)
  tap_first_box(tab)
  expect kept(tab) == "Mon: DLd rUlD Ud lr"
}
