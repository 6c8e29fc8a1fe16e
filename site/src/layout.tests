// What fits on each screen, and that playing moves nothing that a finger may be about to land on.
import test_tabs { BoundingBox, BrowserTab, css, open_tab, wait }
import ./game { Game }
import ./helpers { played }
import ./pads { pads }
import ./page_helpers {
  Pointer, ask_hint, board, box, click_at, drawn_boxes, go_back_to_start, kept, middle_of,
  open_game, phones, play_keys, prompt, spot_on_pad, tally, wait_for_hint, wide_window,
}
import ./solver

with test_tabs

test "the thickest pad fits a phone, with the pressures on the first screen" {
  tab = open_game("Palimpsest", "", window: (360, 740), is_animated: true)
  expect not tab.overflows_horizontally(css("html"))
  for control in ["Hard", "How to play"] {
    box = tab.bounding_box(control)
    expect box.x + box.width <= 360.0 and box.y + box.height <= 740.0
  }
}

// All that it takes to play is in the window, with nothing scrolled and nothing overlapping.
fn check_in_view(tab: BrowserTab, window: (Int, Int), sheets_below: Int) {
  (width, height) = window
  expect tab.bounding_box(css("main")).y == 0.0 and not tab.overflows_horizontally(css("html"))

  // The maze takes 480 of the picture's 640 units.
  picture = tab.bounding_box(board)
  expect picture.width * 0.75 >= 220.0

  var boxes: List<BoundingBox> = [picture]
  boxes.append(tab.bounding_boxes(css("nav, .prompt p, .prompt button")))
  for control in ["Light", "Hard", "Undo", "Redo", "Redo all", "Restart", "Hint"] {
    boxes.push(tab.bounding_box(control))
  }

  for next in 1..=min(sheets_below, 2) {
    boxes.push(tab.bounding_box(css(".sheet-top" + " + li".repeat(next))))
  }

  for i, box in boxes {
    expect box.x >= 0.0 and box.x + box.width <= F64(width)
    expect box.y >= 0.0 and box.y + box.height <= F64(height)
    expect not boxes[..i].any(other => other.overlaps(box))
  }
}

test "Palimpsest can be played on a phone without scrolling" {
  set_time_limit(120s)
  phone = phones[each(0..phones.size)]
  tab = open_game("Palimpsest", "", window: phone, is_animated: true)
  tab.set_frame_rate(4)
  check_in_view(tab, phone, 4)
  play_keys(tab, "DLd")
  check_in_view(tab, phone, 4)
  tab.click("Tear it off")
  check_in_view(tab, phone, 3)
  tab.click("Shade it")
  play_keys(tab, "rUlD U")
  check_in_view(tab, phone, 2)

  // The pencil is at (200, 276).
  click_at(tab, spot_on_pad(tab, 200.0, 380.0))
  expect tab.attribute(box(9), "aria-label") == "Take back from stroke 9: hard down on Wednesday"
}

test "Redo can be clicked on a phone without scrolling" {
  set_time_limit(120s)
  phone = phones[each(0..phones.size)]
  tab = open_game("Palimpsest", "", window: phone, is_animated: true)
  tab.set_frame_rate(4)
  play_keys(tab, "DLd rUlD U")
  tab.press("z")
  check_in_view(tab, phone, 2)
  tab.click("Redo")
  expect tally(tab) == "5 of 13 strokes left"
  check_in_view(tab, phone, 2)
}

test "the row of buttons fits a smaller phone too" {
  (width, height) = each((320, 640), (667, 375))
  tab = open_tab("/")
  tab.resize(width, height)
  expect not tab.overflows_horizontally(css(".tools"))
  expect not tab.overflows_horizontally(css(".pressures"))
}

fn check_on_each_phone(tab: BrowserTab, game: Game) {
  expect tab.count(drawn_boxes) == game.strokes.size
  for phone in phones {
    tab.resize(phone.0, phone.1)
    check_in_view(tab, phone, game.pad.mazes.size - game.page - 1)
  }
}

test "every page of every pad is in view on a phone, from its shading to its ring" {
  set_time_limit(120s)
  var game = Game(pads[each(0..pads.size)])
  tab = open_game(game.pad.title, "", pointer: :finger)
  check_on_each_phone(tab, game)
  for move in solver.shortest_finish(game) else panic("the pad can't be finished") {
    if game.tear() {
      for button in ["Tear it off", "Shade it"] {
        tab.click(button)
        check_on_each_phone(tab, game)
      }
    }

    game.shade()
    game.draw(move)
    tab.press(if move.pressure == :hard { "h" } else { "l" })
    tab.press(move.heading.name)
    if game.phase() != :drawing { check_on_each_phone(tab, game) }
  }

  expect prompt(tab).starts_with("Finished")
}

// Palimpsest has the most small pages and the longest tally.
test "a phone has room for each hint, and for running out of strokes" {
  set_time_limit(120s)
  (letters, hint) = each(
    ("", "Try a hard stroke down."),
    ("DLd", "So far, so good. The pad can still be finished."),
    ("lrlrlrlrlrlrl", "The pad can't be finished from here."),
  )
  game = played(pads[11], letters)
  tab = open_game(game.pad.title, letters, pointer: :finger)
  check_on_each_phone(tab, game)
  expect ask_hint(tab) == hint
  check_on_each_phone(tab, game)
}

test "a wide window has the controls, the pad and the small pages side by side" {
  tab = open_game("Palimpsest", "", is_animated: true)
  boxes = [".panel", "#board", ".prompt", ".sheets"].map(part => tab.bounding_box(css(part)))
  expect boxes.map(box => box.x.round()) == [26.0, 311.0, 311.0, 960.0]
  expect boxes.map(box => box.width.round()) == [269.0, 633.0, 633.0, 294.0]
  expect boxes[1..].map(box => box.y.round()) == [12.0, 724.0, 12.0]
}

fn scroll(tab: BrowserTab, down: F64) {
  tab.scroll_by(css("main"), 0.0, down)
  wait(1s)
}

// Taps a box without scrolling to it, and expects it to stay put.
fn tap_first_box(tab: BrowserTab) {
  spot = middle_of(tab, box(1))
  click_at(tab, spot, pointer: :finger)
  expect middle_of(tab, box(1)) == spot
}

test "on a phone that's scrolled, Redo stays under the finger to the end of the pad" {
  set_time_limit(120s)
  (width, height) = phones[each(0..phones.size)]
  tab = open_game("Dead Heat", "lurD u lur", pointer: :finger, window: (width, height))
  go_back_to_start(tab)
  scroll(tab, 2000.0)
  if width > height {
    scroll(tab, tab.bounding_box("Redo").y)
    expect tab.bounding_box("Redo").y.abs() < 1.0
  }

  spot = middle_of(tab, "Redo")
  for _ in 0..8 {
    click_at(tab, spot, pointer: :finger)
    wait(700ms)
    expect middle_of(tab, "Redo") == spot
  }

  expect prompt(tab) == "Finished in 8 strokes, the fewest possible."
  tap_first_box(tab)
  expect kept(tab) == "Mon: lurD u lur"
}

test "going back from Palimpsest's last sheet leaves the tally where it is" {
  set_time_limit(120s)
  tab = open_game("Palimpsest", "DLd rUlD Ud lr ", pointer: :finger)
  scroll(tab, 2000.0)
  tap_first_box(tab)
  expect kept(tab) == "Mon: DLd rUlD Ud lr"
}

// The whole page is among them, since one that grows will jump when it shrinks again.
fn places(tab: BrowserTab) -> List<BoundingBox> {
  tab.bounding_boxes(css("main, #board, .pressures button, .tools button, .tally li"))
}

// A test's click would scroll to its button, so this plays by keyboard.
fn press_steadily(tab: BrowserTab, keys: Str) {
  before = places(tab)
  for key in keys.words() {
    tab.press(key)
    if key == "?" { wait_for_hint() }
    expect places(tab) == before
  }
}

const windows = phones[..] + [wide_window]

// At the bottom, a part that changes height moves either those above it or those below. Palimpsest
// has every number of small pages, and keeps the most strokes.
test "nothing moves on any sheet, under any prompt, or as kept strokes overflow the tally" {
  set_time_limit(120s)
  window = windows[each(0..windows.size)]
  pointer = if window == wide_window { Pointer.mouse } else { :finger }
  tab = open_game("Palimpsest", "", pointer: pointer, window: window)
  scroll(tab, 2000.0)
  press_steadily(tab, "h down left l down ? enter enter right h up l left h down enter enter")
  press_steadily(tab, "up l down enter enter left right enter enter left")
  expect prompt(tab).starts_with("Finished")
  press_steadily(tab, "z y " + "z ".repeat(12) + "down a y")
  expect prompt(tab).starts_with("A wall")
  press_steadily(tab, "z ".repeat(8) + "left right ".repeat(6) + "left")
  expect prompt(tab).starts_with("You're out") and tab.is_visible("+9 more")
  press_steadily(tab, "?")
  expect prompt(tab) == "The pad can't be finished from here."
  press_steadily(tab, "enter")
}

test "nothing moves when a switch brings up a button, takes one away or changes the sheet" {
  set_time_limit(120s)
  phone = phones[each(0..phones.size)]
  tab = open_game("Bear Down", "lDrU ll u", pointer: :finger, window: phone)
  for down in [-2000.0, 2000.0] {
    for number in [1, 2] {
      tab.focus(box(number))
      scroll(tab, down)
      press_steadily(tab, "p p a")
    }
  }
}
