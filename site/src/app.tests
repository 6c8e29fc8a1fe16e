import test_tabs { BoundingBox, BrowserTab, css, open_tab }
import ./helpers { played }
import ./page_helpers {
  ask_hint, board, box, click_at, drawn_boxes, open_game, phones, play_keys, prompt, spot_on_pad,
  tally,
}

with test_tabs

test "the first pad is played from start to finish" {
  tab = open_tab("/")
  for key in ["right", "up", "left", "down"] { tab.press(key) }
  expect tab.is_visible("Monday is done.")
  tab.click("Tear it off")
  tab.click("Shade it")
  expect tab.attribute(board, "aria-label")
    == "Tuesday's maze. The pencil is at column 3, row 3, and the ring is at column 1, row 4. Open ways: up, down."
  tab.press("down")
  expect tab.is_visible("Finished in 5 strokes, the fewest possible.")
}

test "the thickest pad fits a phone, with the pressures on the first screen" {
  tab = open_game("Palimpsest", "", window: (360, 740), is_animated: true)
  expect not tab.overflows_horizontally(css("html"))
  for control in ["Hard", "How to play"] {
    box = tab.bounding_box(control)
    expect box.x + box.width <= 360.0 and box.y + box.height <= 740.0
  }
}

test "clicking about at random breaks nothing" {
  set_time_limit(120s)
  tab = open_tab("/")
  tab.set_frame_rate(4)
  play_keys(tab, "ruld")
  tab.run_random_steps(40)
}

// All that it takes to play is in the window, with nothing scrolled and nothing overlapping.
fn check_in_view(tab: BrowserTab, window: (Int, Int), sheets_below: Int) {
  (width, height) = window
  expect tab.bounding_box(css("main")).y == 0.0 and not tab.overflows_horizontally(css("html"))

  // The maze takes 480 of the picture's 640 units.
  picture = tab.bounding_box(board)
  expect picture.width * 0.75 >= 220.0

  var boxes: List<BoundingBox> = [picture]
  boxes.append(tab.bounding_boxes(css("nav, .prompt p, .prompt button")))
  for control in ["Light", "Hard", "Undo", "Redo", "Redo all", "Restart", "Hint"] {
    boxes.push(tab.bounding_box(control))
  }

  for next in 1..=min(sheets_below, 2) {
    boxes.push(tab.bounding_box(css(".sheet-top" + " + li".repeat(next))))
  }

  for i, box in boxes {
    expect box.x >= 0.0 and box.x + box.width <= F64(width)
    expect box.y >= 0.0 and box.y + box.height <= F64(height)
    expect not boxes[..i].any(other => other.overlaps(box))
  }
}

test "Palimpsest can be played on a phone without scrolling" {
  set_time_limit(120s)
  phone = phones[each(0..phones.size)]
  tab = open_game("Palimpsest", "", window: phone, is_animated: true)
  tab.set_frame_rate(4)
  check_in_view(tab, phone, 4)
  play_keys(tab, "DLd")
  check_in_view(tab, phone, 4)
  tab.click("Tear it off")
  check_in_view(tab, phone, 3)
  tab.click("Shade it")
  play_keys(tab, "rUlD U")
  check_in_view(tab, phone, 2)

  // The pencil is at (200, 276).
  click_at(tab, spot_on_pad(tab, 200.0, 380.0))
  expect tab.attribute(box(9), "aria-label") == "Take back from stroke 9: hard down on Wednesday"
}

test "Redo can be clicked on a phone without scrolling" {
  set_time_limit(120s)
  phone = phones[each(0..phones.size)]
  tab = open_game("Palimpsest", "", window: phone, is_animated: true)
  tab.set_frame_rate(4)
  play_keys(tab, "DLd rUlD U")
  tab.press("z")
  check_in_view(tab, phone, 2)
  tab.click("Redo")
  expect tally(tab) == "5 of 13 strokes left"
  check_in_view(tab, phone, 2)
}

test "the row of buttons fits a smaller phone too" {
  (width, height) = each((320, 640), (667, 375))
  tab = open_tab("/")
  tab.resize(width, height)
  expect not tab.overflows_horizontally(css(".tools"))
  expect not tab.overflows_horizontally(css(".pressures"))
}

fn check_both_ways_up(tab: BrowserTab, game: Game) {
  expect tab.count(drawn_boxes) == game.strokes.size
  for phone in phones {
    tab.resize(phone.0, phone.1)
    check_in_view(tab, phone, game.pad.mazes.size - game.page - 1)
  }
}

test "every page of every pad is in view on a phone, from its shading to its ring" {
  set_time_limit(120s)
  var game = Game(pads[each(0..pads.size)])
  tab = open_game(game.pad.title, "", pointer: :finger)
  check_both_ways_up(tab, game)
  for move in solver.shortest_finish(game) else panic("the pad can't be finished") {
    if game.tear() {
      for button in ["Tear it off", "Shade it"] {
        tab.click(button)
        check_both_ways_up(tab, game)
      }
    }

    game.shade()
    game.draw(move)
    tab.press(if move.pressure == :hard { "h" } else { "l" })
    tab.press(move.heading.name)
    if game.phase() != :drawing { check_both_ways_up(tab, game) }
  }

  expect prompt(tab).starts_with("Finished")
}

// Palimpsest has the most small pages and the longest tally.
test "a phone has room for each hint, and for running out of strokes" {
  set_time_limit(120s)
  (letters, hint) = each(
    ("", "Try a hard stroke down."),
    ("DLd", "So far, so good. The pad can still be finished."),
    ("lrlrlrlrlrlrl", "The pad can't be finished from here."),
  )
  game = played(pads[11], letters)
  tab = open_game(game.pad.title, letters, pointer: :finger)
  check_both_ways_up(tab, game)
  expect ask_hint(tab) == hint
  check_both_ways_up(tab, game)
}

test "a wide window has the controls, the pad and the small pages side by side" {
  tab = open_game("Palimpsest", "", is_animated: true)
  boxes = [".panel", "#board", ".prompt", ".sheets"].map(part => tab.bounding_box(css(part)))
  expect boxes.map(box => box.x.round()) == [26.0, 311.0, 311.0, 960.0]
  expect boxes.map(box => box.width.round()) == [269.0, 633.0, 633.0, 294.0]
  expect boxes[1..].map(box => box.y.round()) == [12.0, 724.0, 12.0]
}
