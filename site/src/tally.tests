import test_tabs { BrowserTab, css, open_tab }
import ./grid { Direction }
import ./page_helpers {
  box, drawn, drawn_boxes, go_back_to_start, open_game, play_keys, prompt, restart_pad, tally,
}
import ./picture/layout { point, unit }

with test_tabs

test "the tally counts the strokes of every page, but not a push into a wall" {
  tab = open_tab("/")
  play_keys(tab, "ld")
  expect tally(tab) == "7 of 7 strokes left" and tab.is_disabled("Undo")
  play_keys(tab, "rUld u")
  expect tally(tab) == "2 of 7 strokes left" and tab.count(css(".blank")) == 2
  expect tab.texts(drawn_boxes) == ["Mon", "Mon", "Mon", "Mon", "Tue"]
    and drawn(tab) == "Mon: rUld u"
  expect tab.attribute(box(2), "aria-label") == "Take back from stroke 2: hard up on Monday"
}

// The ways in which a box's arrow has a barb on each side. A test can't read the page's pixels, so
// this feels for them with the pointer, which hovers over a path only where that's drawn.
fn arrow_heads(tab: BrowserTab, number: Int) -> List<Direction> {
  (frame, icon) = (tab.bounding_box(box(number)), tab.bounding_box(box(number, part: "svg")))
  middle = point(icon.x - frame.x + icon.width / 2.0, icon.y - frame.y + icon.height / 2.0)
  Direction.all.filter(way => {
    [way.clockwise(), way.counterclockwise()].all(side => {
      // An icon is 24 units wide, and the middle of a barb is 3.5 ahead and 3.5 aside.
      barb = middle + (unit(way) + unit(side)) * (icon.width * 3.5 / 24.0)
      tab.point_at(box(number), barb.x, barb.y)
      tab.count(box(number, part: "path:hover")) == 1
    })
  })
}

test "the tally's arrows point the way that each stroke was pushed, drawn or kept" {
  set_time_limit(120s)
  tab = open_game("First Impression", each("ruld", "RULD"))
  if each(false, true) { go_back_to_start(tab) }
  expect [1, 2, 3, 4].map(number => arrow_heads(tab, number)) == [[:right], [:up], [:left], [:down]]
}

test "once the strokes are spent the pencil stays put, until one is undone" {
  tab = open_tab("/")
  play_keys(tab, "rlrlrlrlr")
  expect tally(tab) == "0 of 7 strokes left" and prompt(tab).starts_with("You're out of strokes.")
  tab.press("z")
  expect tally(tab) == "1 of 7 strokes left" and prompt(tab).starts_with("Slide the pencil")
}

test "a box in the tally takes back its stroke and the later ones, and Restart takes them all" {
  tab = open_tab("/")
  play_keys(tab, "ruld u")
  tab.click("Take back from stroke 3: light left on Monday")
  expect tally(tab) == "5 of 7 strokes left"
  restart_pad(tab)
  expect tally(tab) == "7 of 7 strokes left"
}
