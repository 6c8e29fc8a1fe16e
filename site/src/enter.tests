// What Enter and Space act on, once a mouse or a finger has been used.
import test_tabs { css }
import ./page_helpers { board, box, drawn, kept, open_and_play, prompt, top_sheet }

with test_tabs

test "after a right click Enter tears and shades, and after P it goes back to that box" {
  set_time_limit(120s)
  tab = open_and_play("Bear Down", "lDrU ll")
  if each(true, false) {
    tab.right_click(box(1))
    for key in ["enter", "enter", "up"] { tab.press(key) }
    expect drawn(tab) == "Mon: LDrU ll u"
    expect prompt(tab) == "Finished in 7 strokes, the fewest possible."
  } else {
    tab.press_in(box(5), "p")
    tab.press("enter")
    expect drawn(tab) == "Mon: lDrU" and kept(tab) == "Tue: Ll"
  }
}

test "Enter tears and shades after a click on the pad, and leaves a right-clicked box alone" {
  set_time_limit(120s)
  tab = open_and_play("First Impression", "ruld")
  tab.click(board)
  tab.press("enter")
  expect top_sheet(tab) == "Tuesday" and tab.is_visible("Shade it")
  tab.click(board)
  tab.press("enter")
  expect prompt(tab) == "The pale grooves will catch the pencil and steer it."
  tab.right_click(box(2))
  for key in ["enter", "space"] { tab.press(key) }
  expect drawn(tab) == "Mon: rUld" and kept(tab) == ""
  tab.press("down")
  expect prompt(tab) == "Finished in 5 strokes, the fewest possible."
}
