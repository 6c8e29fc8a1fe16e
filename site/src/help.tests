import test_tabs { css, open_tab }

with test_tabs

test "the help explains kept strokes, and lists the keys that redo them" {
  tab = open_tab("/")
  tab.click("How to play")
  expect tab.texts(css("dialog li b"))[2..] == ["kept", "Redo", "Redo all", "switch"]
  tab.click(css("dialog summary"))
  expect tab.has_text(css("dialog details"), "Redo all")
}

test "the help says how to switch a stroke, and lists its key" {
  tab = open_tab("/")
  tab.click("How to play")
  expect tab.has_text(
    css("dialog ul"),
    "right-click its box in the tally, hold a finger on it, or press P",
  )
  tab.click(css("dialog summary"))
  expect tab.has_text(css("dialog details"), "Switch the focused stroke's pressure")
}
