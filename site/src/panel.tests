import test_tabs { BrowserTab, css, open_tab, role, wait }
import ./grid { Direction }
import ./picture/layout { point, unit }
import ./page_helpers {
  box, click_at, drawn, drawn_boxes, go_back_to_start, middle_of, open_game, play_keys, prompt,
  restart_pad, tally,
}

with test_tabs

test "the tally counts the strokes of every page, but not a push into a wall" {
  tab = open_tab("/")
  play_keys(tab, "ld")
  expect tally(tab) == "7 of 7 strokes left" and tab.is_disabled("Undo")
  play_keys(tab, "rUld u")
  expect tally(tab) == "2 of 7 strokes left" and tab.count(css(".blank")) == 2
  expect tab.texts(drawn_boxes) == ["Mon", "Mon", "Mon", "Mon", "Tue"]
    and drawn(tab) == "Mon: rUld u"
  expect tab.attribute(box(2), "aria-label") == "Take back from stroke 2: hard up on Monday"
}

// The ways in which a box's arrow has a barb on each side. A test can't read the page's pixels, so
// this feels for them with the pointer, which hovers over a path only where that's drawn.
fn arrow_heads(tab: BrowserTab, number: Int) -> List<Direction> {
  (frame, icon) = (tab.bounding_box(box(number)), tab.bounding_box(box(number, part: "svg")))
  middle = point(icon.x - frame.x + icon.width / 2.0, icon.y - frame.y + icon.height / 2.0)
  Direction.all.filter(way => {
    [way.clockwise(), way.counterclockwise()].all(side => {
      // An icon is 24 units wide, and the middle of a barb is 3.5 ahead and 3.5 aside.
      barb = middle + (unit(way) + unit(side)) * (icon.width * 3.5 / 24.0)
      tab.point_at(box(number), barb.x, barb.y)
      tab.count(box(number, part: "path:hover")) == 1
    })
  })
}

test "the tally's arrows point the way that each stroke was pushed, drawn or kept" {
  set_time_limit(120s)
  tab = open_game("First Impression", each("ruld", "RULD"))
  if each(false, true) { go_back_to_start(tab) }
  expect [1, 2, 3, 4].map(number => arrow_heads(tab, number)) == [[:right], [:up], [:left], [:down]]
}

test "the pressure that's chosen lasts until another is" {
  tab = open_tab("/")
  tab.click("Hard")
  tab.press("right")
  tab.press("up")
  expect tab.attribute("Hard", "aria-pressed") == "true"
  tab.click("Light")
  tab.press("left")
  expect drawn(tab) == "Mon: RUl"
}

test "once the strokes are spent the pencil stays put, until one is undone" {
  tab = open_tab("/")
  play_keys(tab, "rlrlrlrlr")
  expect tally(tab) == "0 of 7 strokes left" and prompt(tab).starts_with("You're out of strokes.")
  tab.press("z")
  expect tally(tab) == "1 of 7 strokes left" and prompt(tab).starts_with("Slide the pencil")
}

test "Undo puts back a sheet that was just torn off" {
  tab = open_tab("/")
  play_keys(tab, "ruld")
  tab.click("Tear it off")
  tab.click("Undo")
  expect tally(tab) == "4 of 7 strokes left"
  play_keys(tab, "d")
  expect prompt(tab) == "Monday is done."
}

test "a box in the tally takes back its stroke and the later ones, and Restart takes them all" {
  tab = open_tab("/")
  play_keys(tab, "ruld u")
  tab.click("Take back from stroke 3: light left on Monday")
  expect tally(tab) == "5 of 7 strokes left"
  restart_pad(tab)
  expect tally(tab) == "7 of 7 strokes left"
}

test "a click reaches Hard through the tooltip of the box above it" {
  set_time_limit(120s)
  tab = open_game("Palimpsest", "DLd rUlD Ud l")
  tab.hover(box(9))
  wait(1s)
  expect tab.bounding_box(role(:tooltip)).overlaps(tab.bounding_box("Hard"))
  click_at(tab, middle_of(tab, "Hard"))
  tab.press("right")
  expect drawn(tab) == "Mon: DLd rUlD Ud lR" and prompt(tab) == "Thursday is done."
}

test "the pointer reaches whatever lies under any tooltip" {
  set_time_limit(120s)

  // A scroll hides a tooltip, so the window with a phone's layout is tall enough to need none.
  (width, height) = each((1280, 800), (800, 600))
  tab = open_game("Palimpsest", "DLd rUlD Ud lr l")
  tab.press("z")
  tab.resize(width, height)
  var covered = 0
  icons = [role(:button, "Sound"), role(:button, "How to play")]
  for owner in List.filled_by(12, i => box(i + 1)) + icons {
    tab.hover(owner)
    wait(1s)
    tip = tab.bounding_box(role(:tooltip))
    for control in tab.bounding_boxes(css("button, #board")).filter(it => it.overlaps(tip)) {
      covered += 1
      tab.hover(owner)
      wait(1s)

      // This is the middle of the part that's covered.
      x = (max(tip.x, control.x) + min(tip.x + tip.width, control.x + control.width)) / 2.0
      y = (max(tip.y, control.y) + min(tip.y + tip.height, control.y + control.height)) / 2.0
      tab.point_at(css("main"), x, y - tab.bounding_box(css("main")).y)
      expect tab.count(css("button:hover, #board:hover")) == 1
      expect tab.bounding_box(css("button:hover, #board:hover")) == control
    }
  }

  expect covered > 0
}
