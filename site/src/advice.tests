import test_tabs { BrowserTab, css, open_tab }
import ./grid { Direction }
import ./page_helpers {
  ask_hint, box, drawn, look_at, open_game, open_pad, play_keys, point_at, press_times, prompt,
  restart_pad, tally, wait_for_hint,
}

with test_tabs

test "a hint names a stroke, shows it and picks its pressure, until the next move" {
  tab = open_game("Bear Down", "", is_animated: true)
  expect look_at(tab, 128.0, 289.0) == :paper
  expect ask_hint(tab, button: "Hint") == "Try a hard stroke left."
  expect look_at(tab, 128.0, 289.0) == :guide and tab.attribute("Hard", "aria-pressed") == "true"
  tab.press("left")
  expect prompt(tab).starts_with("Slide the pencil")
}

test "a hint says when the pad is lost, and offers to go back just far enough" {
  tab = open_tab("/")
  play_keys(tab, "rlrlr")
  expect ask_hint(tab, button: "Hint") == "The pad can't be finished from here."
  tab.click("Take back 2 strokes")
  expect tally(tab) == "4 of 7 strokes left"
    and ask_hint(tab, button: "Hint") == "Try a light stroke up."
}

test "a hint doesn't try switches, so it gives up on a pad that one would finish" {
  set_time_limit(120s)
  tab = open_game("Light Touch", "lur uld r")
  expect ask_hint(tab, button: "Hint") == "The pad can't be finished from here."
  expect tab.texts(css(".prompt button")) == ["Take back 7 strokes"]
  tab.right_click(box(1))
  expect drawn(tab) == "Mon: Lur uld r"
  expect prompt(tab) == "Finished in 7 strokes, the fewest possible."
  expect tab.texts(css(".prompt button")) == ["Next pad"]
}

test "hints ignore kept strokes" {
  set_time_limit(120s)
  tab = open_game("First Impression", "ud")
  press_times(tab, "z", 2)
  expect ask_hint(tab, button: "Hint") == "Try a light stroke right."
}

test "between pages a hint only reassures, and a finished pad has none" {
  tab = open_tab("/")
  play_keys(tab, "ruld")
  expect ask_hint(tab, button: "Hint") == "So far, so good. The pad can still be finished."
  play_keys(tab, " d")
  expect tab.is_disabled("Hint")
}

test "a player who's out of strokes can ask how far back to go" {
  tab = open_tab("/")
  play_keys(tab, "rlrlrlr")
  ask_hint(tab, button: "How far back?")
  tab.click("Take back 4 strokes")
  expect tally(tab) == "4 of 7 strokes left"
}

test "a hint isn't carried over to another position with as many strokes, or to another pad" {
  tab = open_tab("/")
  play_keys(tab, "r")
  expect ask_hint(tab, button: "Hint") == "Try a light stroke up."
    and tally(tab) == "6 of 7 strokes left"
  tab.press("z")
  play_keys(tab, "u")
  expect prompt(tab).starts_with("Slide the pencil")
  tab.press("z")
  expect ask_hint(tab, button: "Hint") == "Try a light stroke right."
  open_pad(tab, "Bear Down")
  expect prompt(tab).starts_with("Slide the pencil")
}

test "a hint on a dented page is for where the pencil is when it comes" {
  tab = open_game("Crossroads", "rulD ", is_animated: true)
  tab.press("?")
  expect prompt(tab) == "Thinking…"
  play_keys(tab, "r")
  wait_for_hint()
  expect prompt(tab) == "Try a light stroke up."
}

test "a hint that only reassures leaves the pressure as it was chosen" {
  tab = open_tab("/")
  play_keys(tab, "rulD")
  expect ask_hint(tab, button: "Hint") == "So far, so good. The pad can still be finished."
  expect tab.attribute("Hard", "aria-pressed") == "true"
}

test "a hint's stroke shows even though the mouse is resting on the pad" {
  tab = open_tab("/")
  point_at(tab, 140.0, 400.0)
  expect ask_hint(tab) == "Try a light stroke right."
  expect look_at(tab, 500.0, 565.0) == :guide and look_at(tab, 140.0, 205.0) == :paper

  // The mouse aims again once it moves.
  point_at(tab, 140.0, 390.0)
  expect look_at(tab, 500.0, 565.0) == :paper and look_at(tab, 140.0, 205.0) == :guide
}

// Asks at each pressure. A hint has to pick the one that it names, and otherwise leave it alone.
fn check_pressure_after_hint(tab: BrowserTab) {
  for key in ["l", "h"] {
    tab.press(key)
    said = ask_hint(tab)
    is_hard = if said.starts_with("Try a") { said.contains("hard") } else { key == "h" }
    expect tab.attribute("Hard", "aria-pressed") == "{is_hard}"
  }
}

test "in every phase, a hint changes the pressure only to one that it names" {
  set_time_limit(120s)
  tab = open_tab("/")
  tab.set_frame_rate(4)
  for letters in ["", "rlrlr", "lr"] {
    play_keys(tab, letters)
    check_pressure_after_hint(tab)
  }

  restart_pad(tab)
  play_keys(tab, "rul")
  for key in ["down", "enter", "enter", "down"] {
    tab.press(key)
    check_pressure_after_hint(tab)
  }

  expect prompt(tab).starts_with("Finished")
}

test "wherever the mouse rests, the dotted line is the hint's" {
  set_time_limit(120s)
  tab = open_game("Bear Down", "", is_animated: true)
  for way in Direction.all {
    point_at(tab, 224.0 + 80.0 * F64(way.across), 300.0 + 80.0 * F64(way.downward))
    expect ask_hint(tab) == "Try a hard stroke left." and look_at(tab, 128.0, 289.0) == :guide
  }
}
