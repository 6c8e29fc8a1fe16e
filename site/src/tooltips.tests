// What the tooltips say, and what they cover.
import test_tabs { css, role, wait }
import ./page_helpers { box, click_at, drawn, drawn_boxes, middle_of, open_game, prompt }

with test_tabs

test "a drawn box's tooltip says how to switch it, and a kept box's doesn't" {
  set_time_limit(120s)
  tab = open_game("First Impression", "rUl")
  tab.press("z")
  tips = [1, 2, 3].flat_map(number => {
    tab.hover(box(number))
    wait(1s)
    tab.texts(role(:tooltip))
  })

  how = "right-click it, hold a finger on it, or focus it and press P."
  expect tips == [
    "Take back from stroke 1: light right on Monday. To switch it to hard, {how}",
    "Take back from stroke 2: hard up on Monday. To switch it to light, {how}",
    "Redo as far as stroke 3: light left on Monday",
  ]
}

test "a drawn box's tooltip covers no other box" {
  set_time_limit(120s)
  tab = open_game("Palimpsest", "lrlrlrlrlrlrl")
  for number in [1, 7, 8, 13] {
    tab.hover(box(number))
    wait(1s)
    tip = tab.bounding_box(role(:tooltip))
    expect not tab.bounding_boxes(drawn_boxes).any(it => it.overlaps(tip))
  }
}

test "a click reaches Hard through the tooltip of the box above it" {
  set_time_limit(120s)
  tab = open_game("Palimpsest", "DLd rUlD Ud l")
  tab.hover(box(9))
  wait(1s)
  expect tab.bounding_box(role(:tooltip)).overlaps(tab.bounding_box("Hard"))
  click_at(tab, middle_of(tab, "Hard"))
  tab.press("right")
  expect drawn(tab) == "Mon: DLd rUlD Ud lR" and prompt(tab) == "Thursday is done."
}

test "the pointer reaches whatever lies under any tooltip" {
  set_time_limit(120s)

  // A scroll hides a tooltip, so the window with a phone's layout is tall enough to need none.
  (width, height) = each((1280, 800), (800, 600))
  tab = open_game("Palimpsest", "DLd rUlD Ud lr l")
  tab.press("z")
  tab.resize(width, height)
  var covered = 0
  icons = [role(:button, "Sound"), role(:button, "How to play")]
  for owner in List.filled_by(12, i => box(i + 1)) + icons {
    tab.hover(owner)
    wait(1s)
    tip = tab.bounding_box(role(:tooltip))
    for control in tab.bounding_boxes(css("button, #board")).filter(it => it.overlaps(tip)) {
      covered += 1
      tab.hover(owner)
      wait(1s)

      // This is the middle of the part that's covered.
      x = (max(tip.x, control.x) + min(tip.x + tip.width, control.x + control.width)) / 2.0
      y = (max(tip.y, control.y) + min(tip.y + tip.height, control.y + control.height)) / 2.0
      tab.point_at(css("main"), x, y - tab.bounding_box(css("main")).y)
      expect tab.count(css("button:hover, #board:hover")) == 1
      expect tab.bounding_box(css("button:hover, #board:hover")) == control
    }
  }

  expect covered > 0
}
