import test_tabs { BrowserTab, TestColor, css, open_tab }
import ./page_helpers { color_on, dented, flat, go_back_to_start, open_game, play_keys, point_at }

with test_tabs

test "the sheet below shows a stroke's dent coming, made and undone" {
  tab = open_tab("/")
  expect color_on(tab, 1, 406.0, 576.0) == flat
  point_at(tab, 300.0, 576.0)
  expect color_on(tab, 1, 406.0, 576.0).r < 60
  tab.press("right")
  point_at(tab, 500.0, 576.0)
  expect color_on(tab, 1, 406.0, 576.0) == dented
  tab.press("z")
  tab.hover("Light")
  expect color_on(tab, 1, 406.0, 576.0) == flat
}

test "each sheet says where it stands" {
  tab = open_tab("/")
  expect tab.texts(css(".sheets small")) == ["on top", "gets dented"]
  play_keys(tab, "ruld ")
  expect tab.texts(css(".sheets small")) == ["torn off", "on top"]
}

test "a light stroke dents one of the sheets below, and a hard one two, as their captions say" {
  tab = open_game("Carbon Copy", "l", is_animated: true)
  expect [1, 2, 3].map(page => color_on(tab, page, 246.0, 396.0)) == [dented, flat, flat]
  expect tab.texts(css(".sheets small"))[1..] == ["gets dented", "out of reach", "out of reach"]

  tab.press("z")
  play_keys(tab, "L")
  expect [1, 2, 3].map(page => color_on(tab, page, 246.0, 396.0)) == [dented, dented, flat]
  expect tab.texts(css(".sheets small"))[1..] == ["gets dented", "gets dented", "out of reach"]

  tab.press("z")
  expect [1, 2, 3].map(page => color_on(tab, page, 246.0, 396.0)) == [flat, flat, flat]
}

test "an aimed stroke is previewed on just the sheets that it would dent" {
  tab = open_game("Carbon Copy", "", is_animated: true)
  point_at(tab, 200.0, 396.0)
  expect [0, 1, 2, 3].filter(page => color_on(tab, page, 256.0, 396.0) != flat) == [1]
  tab.press("h")
  expect [0, 1, 2, 3].filter(page => color_on(tab, page, 256.0, 396.0) != flat) == [1, 2]
}

test "each miniature has its own page's walls" {
  tab = open_tab("/")
  expect [0, 1].filter(page => color_on(tab, page, 200.0, 216.0).r < 60) == [0]
  expect [0, 1].filter(page => color_on(tab, page, 320.0, 576.0).r < 60) == [1]
}

test "a pencil line shows on its own page's miniature, and stays when that's torn off" {
  tab = open_tab("/")
  play_keys(tab, "Ruld U")
  expect [0, 1].filter(page => color_on(tab, page, 406.0, 576.0).r < 60) == [0]
  expect [0, 1].filter(page => color_on(tab, page, 380.0, 370.0).r < 60) == [1]
}

// Samples a small page between each cell and the next, on a maze of six by six.
fn colors_of(tab: BrowserTab, page: Int) -> List<TestColor> {
  List.filled_by(30, i => color_on(tab, page, F64(120 + 80 * (i % 6)), F64(236 + 80 * (i / 6))))
}

test "kept strokes dent no small page, and redoing them brings back the same dents" {
  set_time_limit(120s)
  tab = open_game("Palimpsest", "")
  pages = [1, 2, 3, 4]
  untouched = pages.map(page => colors_of(tab, page))
  play_keys(tab, "DLd rUlD Ud lr")
  drawn = pages.map(page => colors_of(tab, page))
  for i in 0..pages.size { expect drawn[i] != untouched[i] }
  go_back_to_start(tab)
  expect pages.map(page => colors_of(tab, page)) == untouched
  tab.press("a")
  expect pages.map(page => colors_of(tab, page)) == drawn
}
