// Steps and questions that the page tests share.
import json
import test_tabs { BrowserTab, TestColor, css, open_blank_tab, wait }
import ./attempt { Attempt }
import ./grid { Direction }
import ./helpers { moves, played }
import ./pads { pads }
import ./picture/layout { Point, point }
import ./progress { Progress }

// Plays moves such as "rD l" by keyboard. At a space, it tears off the sheet and shades the next.
pub fn play_keys(tab: BrowserTab, letters: Str) {
  for i, page in letters.split(' ').list() {
    if i > 0 {
      tab.click("Tear it off")
      tab.click("Shade it")
    }

    for move in moves(page) {
      tab.press(if move.pressure == :hard { "h" } else { "l" })
      tab.press(move.heading.name)
    }
  }
}

// Lets the animations finish. Frames are slow to paint without a GPU, so it asks for few.
pub fn settle(tab: BrowserTab) {
  tab.set_frame_rate(2)
  wait(2s)
}

pub fn prompt(tab: BrowserTab) -> Text { tab.texts(css(".prompt p")).join("") }

pub fn tally(tab: BrowserTab) -> Text { tab.texts(css(".tally h2")).join("") }

// A box of the tally, drawn or kept, counting from 1. `part` selects something inside it.
pub fn box(number: Int, part: Str = "") -> Text {
  css(".tally li:nth-child({number}) button {part}")
}

pub const drawn_boxes = css(".drawn")

// The tally's drawn strokes, or its kept ones, as in "Tue: rU d". A space is a new day.
pub fn drawn(tab: BrowserTab) -> Text { read_boxes(tab, "drawn", 1) }

pub fn kept(tab: BrowserTab) -> Text { read_boxes(tab, "kept", tab.count(drawn_boxes) + 1) }

fn read_boxes(tab: BrowserTab, kind: Str, first: Int) -> Text {
  var letters = "", day = ""
  for i, shown_day in tab.texts(css(".{kind}")) {
    if i > 0 and shown_day != day { letters += " " }
    day = shown_day
    if i == 0 { letters += "{day}: " }
    class = tab.attribute(box(first + i), "class") else panic("no class")
    classes = class.words().list()
    expect classes.has(kind)
    way = Direction.all.first_where(it => classes.has(it.name)) else panic("the box has no arrow")
    letters += if classes.has("hard") { way.name[..1].upper_ascii() } else { way.name[..1] }
  }

  letters
}

// The count of kept strokes that have no box, as in "+2 more".
pub fn overflow(tab: BrowserTab) -> Text { tab.texts(css(".more")).join("") }

// The day of the sheet that's on top.
pub fn top_sheet(tab: BrowserTab) -> Text {
  description = tab.attribute(board, "aria-label") else panic("the pad isn't described")
  description.cut_text("'s maze").0
}

// Where the pencil is, as in "Tuesday, column 3, row 2".
pub fn pencil(tab: BrowserTab) -> Text {
  description = tab.attribute(board, "aria-label") else panic("the pad isn't described")
  place = description.cut_text("The pencil is at ").1 else panic("the pencil isn't described")
  "{top_sheet(tab)}, {place.cut_text(", and").0}"
}

pub const board = css("#board")

// Converts from the picture's units, of which it's 640 wide, to the pixels of the canvas.
pub fn on_board(tab: BrowserTab, x: F64, y: F64) -> (F64, F64) {
  scale = tab.bounding_box(board).width / 640.0
  (x * scale, y * scale)
}

pub fn point_at(tab: BrowserTab, x: F64, y: F64) {
  (left, top) = on_board(tab, x, y)
  tab.point_at(board, left, top)
}

pub type Look = paper | shading | lead | blue_ink | red_ink | guide | pencil

// What the pad shows at a point. It averages a few pixels, since the textures are speckled.
pub fn look_at(tab: BrowserTab, x: F64, y: F64) -> Look {
  (left, top) = on_board(tab, x, y)
  colors = [-1.0, 0.0, 1.0].map(shift => tab.color_at(board, left + shift, top))
  (red, green) = (colors.sum(it => it.r) / 3, colors.sum(it => it.g) / 3)
  blue = colors.sum(it => it.b) / 3
  if green > blue + 100 { return :pencil }
  if blue > green + 50 { return :blue_ink }
  if red > green + 80 { return :red_ink }
  if green > red + 60 { return :guide }
  if red > 210 { :paper } else if red > 105 { :shading } else { :lead }
}

pub fn go_back_to_start(tab: BrowserTab) {
  // If the first box were a kept one, the click would redo it.
  expect tab.count(drawn_boxes) > 0
  tab.click(box(1))
}

pub fn restart_pad(tab: BrowserTab) {
  tab.click("Restart")
  tab.click("Start again")
}

pub const shelf_button = css("nav button:first-child")

pub fn cover(title: Str) -> Text { css(".cover", showing: title) }

// The scores on the shelf's covers. It closes the shelf again.
pub fn scores(tab: BrowserTab) -> List<Text> {
  tab.click(shelf_button)
  shown = tab.texts(css(".score"))
  tab.press("escape")
  shown
}

pub fn open_pad(tab: BrowserTab, title: Str) {
  tab.click(shelf_button)
  tab.click(cover(title))

  // The test's next click may be where the cover was, and isn't meant as a double click.
  wait(600ms)
}

// The sizes that README.md names: two phones that are upright, and one on its side.
pub const phones = [(390, 700), (390, 844), (800, 380)]
pub const wide_window = (1280, 800)

pub type Pointer = mouse | finger

// Opens a pad from the shelf, and plays it by keyboard. Unless a window is given, a mouse has the
// wide one and a finger has the first phone. A finger's screen also has taller buttons.
pub fn open_game(
  title: Str,
  letters: Str,
  pointer: Pointer = :mouse,
  window: (Int, Int)? = none,
  is_animated: Bool = false,
) -> BrowserTab {
  tab = open_blank_tab()
  if pointer == :finger { tab.add_touch_screen() }
  tab.set_reduced_motion(not is_animated)
  tab.visit("/")
  (width, height) = window else if pointer == :finger { phones[0] } else { wide_window }
  tab.resize(width, height)
  open_pad(tab, title)
  play_keys(tab, letters)
  tab
}

pub fn open_with_save(saved: Progress) -> BrowserTab {
  tab = open_blank_tab()
  tab.store(:local, "progress", json.encode(saved))
  tab.visit("/")
  tab
}

// Where an element's middle is in the window.
pub fn middle_of(tab: BrowserTab, target: Str) -> Point {
  area = tab.bounding_box(target)
  point(area.x + area.width / 2.0, area.y + area.height / 2.0)
}

// Where a point of the picture is in the window.
pub fn spot_on_pad(tab: BrowserTab, x: F64, y: F64) -> Point {
  area = tab.bounding_box(board)
  (left, top) = on_board(tab, x, y)
  point(area.x + left, area.y + top)
}

// Clicks or taps a spot in the window, whatever is there, and scrolls nothing into view.
pub fn click_at(tab: BrowserTab, spot: Point, pointer: Pointer = :mouse) {
  layer = css(if tab.count(css("dialog")) > 0 { "dialog" } else { "main" })
  area = tab.bounding_box(layer)
  at = spot - point(area.x, area.y)
  match pointer {
    :mouse => {
      tab.point_at(layer, at.x, at.y)
      tab.pointer_down()
      tab.pointer_up()
    }
    :finger => {
      tab.finger_down(layer, at.x, at.y)
      tab.finger_up()
    }
  }
}

// It stays there until the test lifts it.
pub fn put_finger_on(tab: BrowserTab, number: Int) { tab.finger_down(box(number), 20.0, 20.0) }

// The page says that it's thinking for a moment, before it gives a hint.
pub fn wait_for_hint() { wait(50ms) }

// Asks by the key, or else by a button, and returns what the page then says.
pub fn ask_hint(tab: BrowserTab, button: Str? = none) -> ignorable Text {
  if button is some(label) { tab.click(label) } else { tab.press("?") }
  wait_for_hint()
  prompt(tab)
}

pub fn press_times(tab: BrowserTab, key: Str, times: Int) {
  for _ in 0..times { tab.press(key) }
}

pub const flat = TestColor { r: 0xf8, g: 0xf1, b: 0xde, a: 255 }
pub const dented = TestColor { r: 0xd3, g: 0xc6, b: 0xa2, a: 255 }

// The color of a page's miniature, at a point that's given in the large picture's units.
pub fn color_on(tab: BrowserTab, page: Int, x: F64, y: F64) -> TestColor {
  canvas = css(".sheets li:nth-child({page + 1}) canvas")
  scale = tab.bounding_box(canvas).width / 540.0
  tab.color_at(canvas, (x - 50.0) * scale, (y - 126.0) * scale)
}

pub fn stored_progress(tab: BrowserTab) -> Progress {
  json.decode<Progress>(tab.stored(:local, "progress") else panic("nothing is saved"))
}

// Saves a stroke on each of the first two pads, as another tab would. A tab that's frozen, or in
// the back/forward cache, doesn't hear of that.
pub fn save_elsewhere(tab: BrowserTab, is_heard: Bool) -> Progress {
  var elsewhere = Progress()
  elsewhere.record(Attempt(played(pads[1], "L")))
  elsewhere.record(Attempt(played(pads[0], "U")))
  tab.store(:local, "progress", json.encode(elsewhere), is_heard: is_heard)
  elsewhere
}

// On Bear Down, whether Wednesday's small page has a dent in row 2, between columns 1 and 2.
pub fn has_dent_on_wednesday(tab: BrowserTab) -> Bool {
  color = color_on(tab, 2, 160.0, 300.0)
  expect color == dented or color == flat
  color == dented
}
