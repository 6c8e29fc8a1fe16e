import test_tabs { BrowserTab, open_tab, wait }
import ./grid { Step }
import ./pads { pads }
import ./picture/layout { unit }
import ./page_helpers {
  board, click_at, drawn, look_at, open_game, play_keys, point_at, prompt, settle, spot_on_pad,
  tally,
}

with test_tabs

// The first pad's cells are 120 wide, and the pencil starts at (140, 576).

test "pointing shows where the pencil would stop, and a click sends it there" {
  tab = open_tab("/")
  expect look_at(tab, 500.0, 565.0) == :paper
  point_at(tab, 300.0, 540.0)
  expect look_at(tab, 500.0, 565.0) == :guide and tally(tab) == "7 of 7 strokes left"
  click_at(tab, spot_on_pad(tab, 300.0, 540.0))
  expect drawn(tab) == "Mon: r"
}

test "a swipe goes its own way, wherever on the pad it's made" {
  tab = open_tab("/")
  tab.finger_down(board, 500.0, 560.0)
  tab.finger_move(board, 510.0, 480.0)
  tab.finger_up()
  expect drawn(tab) == "Mon: u" and tally(tab) == "6 of 7 strokes left"
}

test "a swipe that comes back to its start is called off, and a right click does nothing" {
  tab = open_tab("/")
  point_at(tab, 300.0, 560.0)
  tab.pointer_down()
  point_at(tab, 400.0, 560.0)
  point_at(tab, 305.0, 560.0)
  tab.pointer_up()
  tab.right_click(board)
  expect tally(tab) == "7 of 7 strokes left"
}

test "a press is dropped if a key moves the pencil first" {
  tab = open_tab("/")
  point_at(tab, 300.0, 560.0)
  tab.pointer_down()
  tab.press("right")
  tab.pointer_up()
  expect tally(tab) == "6 of 7 strokes left"
}

test "letting go draws nothing behind the question about restarting" {
  tab = open_tab("/")
  play_keys(tab, "r")
  point_at(tab, 500.0, 200.0)
  tab.pointer_down()
  tab.press("r")
  tab.pointer_up()
  tab.click("Keep my strokes")
  expect tally(tab) == "6 of 7 strokes left"
}

test "a swipe tears off a finished sheet, but a stray click doesn't" {
  tab = open_tab("/")
  play_keys(tab, "ruld")
  tab.click(board)
  expect prompt(tab) == "Monday is done."
  tab.finger_down(board, 300.0, 500.0)
  tab.finger_move(board, 400.0, 300.0)
  tab.finger_up()
  expect tab.is_visible("Shade it")
}

test "on a phone, a click to each side of the pencil sends it that way" {
  tab = open_tab("/")
  tab.resize(360, 740, pixel_ratio: 2.0)
  expect look_at(tab, 182.0, 533.0) == :pencil
  for (x, y) in [(220.0, 576.0), (500.0, 500.0), (420.0, 216.0), (260.0, 290.0)] {
    click_at(tab, spot_on_pad(tab, x, y))
  }

  expect prompt(tab) == "Monday is done." and tally(tab) == "3 of 7 strokes left"
}

test "on a dented page, pointing shows the stroke going round the groove's corners" {
  tab = open_tab("/")
  play_keys(tab, "ruld ")
  settle(tab)
  dots = [(500.0, 536.0), (456.0, 216.0)]
  for (x, y) in dots { expect look_at(tab, x, y) == :paper }
  point_at(tab, 380.0, 540.0)
  for (x, y) in dots { expect look_at(tab, x, y) == :guide }
}

test "a swipe that's interrupted spends no stroke" {
  tab = open_tab("/")
  tab.finger_down(board, 200.0, 400.0)
  tab.finger_move(board, 300.0, 400.0)
  expect look_at(tab, 500.0, 565.0) == :guide
  tab.cancel_touch()
  expect look_at(tab, 500.0, 565.0) == :paper and tally(tab) == "7 of 7 strokes left"
}

test "shading a sheet in separate rubs spends no stroke" {
  tab = open_tab("/")
  tab.set_frame_rate(4)
  play_keys(tab, "ruld")
  tab.click("Tear it off")
  for x in [100.0, 180.0, 260.0, 340.0, 420.0, 500.0] {
    point_at(tab, x, 640.0)
    tab.pointer_down()
    point_at(tab, x, 150.0)
    tab.pointer_up()
    wait(200ms)
  }

  expect not tab.is_visible("Shade it") and tally(tab) == "3 of 7 strokes left"
}

type Gesture = click | swipe_up | swipe_down

// On the first pad's second page, each of these aims along an open way.
fn make_gesture(tab: BrowserTab, gesture: Gesture) {
  point_at(tab, 380.0, 300.0)
  tab.pointer_down()
  match gesture {
    :click => {}
    :swipe_up => point_at(tab, 380.0, 200.0)
    :swipe_down => point_at(tab, 380.0, 400.0)
  }

  tab.pointer_up()
}

test "no gesture draws just after rubbing has shaded a sheet, and each does a second later" {
  set_time_limit(120s)
  gesture = Gesture.all[each(0..Gesture.all.size)]
  tab = open_tab("/")
  tab.set_frame_rate(4)
  tab.set_reduced_motion(each(false, true))
  play_keys(tab, "ruld")
  tab.click("Tear it off")
  var y = 180.0
  while tab.is_visible("Shade it") {
    point_at(tab, 70.0, y)
    tab.pointer_down()
    point_at(tab, 570.0, y)
    tab.pointer_up()
    y += 90.0
  }

  for _ in 0..3 {
    make_gesture(tab, gesture)
    expect tally(tab) == "3 of 7 strokes left"
    wait(400ms)
  }

  make_gesture(tab, gesture)
  expect tally(tab) == "2 of 7 strokes left"
}

test "a click on the near half of a badge draws, on the largest maze" {
  tab = open_game("Palimpsest", "", is_animated: true)
  expect look_at(tab, 200.0, 294.0) == :guide
  click_at(tab, spot_on_pad(tab, 200.0, 294.0))
  expect drawn(tab) == "Mon: d"
}

test "at every size of maze, a badge can be clicked from edge to edge, and the pencil's tip can't" {
  set_time_limit(120s)
  samples = Map.of(pads, pad => (pad.mazes[0].size, pad)).values()
  pad = samples[each(0..samples.size)]
  maze = pad.mazes[0]
  tip = center(maze, maze.start)
  tab = open_game(pad.title, "", is_animated: true)
  for heading in Direction.all.filter(heading => maze.allows(Step { from: maze.start, heading })) {
    ray = List.filled_by(25, i => tip + unit(heading) * F64(2 * i))
    badge = ray.filter(spot => look_at(tab, spot.x, spot.y) == :guide)
    for spot in [badge[0], badge[badge.size - 1]] {
      click_at(tab, spot_on_pad(tab, spot.x, spot.y))
      expect drawn(tab) == "Mon: {heading.name[..1]}"
      tab.press("z")
    }

    near_tip = tip + unit(heading) * 8.0
    click_at(tab, spot_on_pad(tab, near_tip.x, near_tip.y))
    expect drawn(tab) == ""
  }
}
