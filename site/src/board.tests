import test_tabs { BrowserTab, TestColor, css, open_tab, wait }
import ./dents { Groove }
import ./grid { Cell, Direction, Step }
import ./helpers { played }
import ./maze { Maze }
import ./picture/layout { Point, center, unit }
import ./pads { pads }
import ./page_helpers {
  board, box, click_at, drawn, look_at, on_board, open_game, play_keys, point_at, settle,
  spot_on_pad, tally, top_sheet,
}

with test_tabs

// The centers of the first pad's cells are at x = 140, 260, 380, 500 and y = 216, 336, 456, 576.

test "the maze is drawn with its walls, its start and its ring" {
  tab = open_tab("/")
  walls = [(200.0, 216.0), (200.0, 336.0), (440.0, 336.0), (320.0, 456.0), (380.0, 516.0)]
  for (x, y) in walls { expect look_at(tab, x, y) == :blue_ink }
  expect look_at(tab, 260.0, 278.0) == :paper
  expect look_at(tab, 137.0, 579.0) == :blue_ink and look_at(tab, 260.0, 367.0) == :red_ink

  // There's a badge for the way to the right, and none for the wall on the left.
  expect look_at(tab, 176.0, 584.0) == :guide and look_at(tab, 104.0, 584.0) == :paper
}

test "a line is drawn as the pencil slides, and goes when it's undone" {
  tab = open_tab("/")
  play_keys(tab, "R")
  wait(180ms)
  expect look_at(tab, 190.0, 576.0) == :lead and look_at(tab, 430.0, 576.0) == :paper
  wait(300ms)
  expect look_at(tab, 430.0, 576.0) == :lead
  tab.press("z")
  expect look_at(tab, 430.0, 576.0) == :paper
}

test "an undo in the middle of a slide or a tear leaves nothing moving" {
  tab = open_tab("/")
  play_keys(tab, "R")
  wait(180ms)
  tab.press("z")

  // A slide that was still going would paint again in these few frames.
  wait(50ms)
  expect look_at(tab, 220.0, 576.0) == :paper

  play_keys(tab, "ruld")
  tab.click("Tear it off")
  expect tab.count(css(".torn")) == 1
  tab.press("z")
  expect tab.count(css(".torn")) == 0
}

test "a torn sheet flies off, unless less motion is wanted" {
  tab = open_tab("/")
  is_reduced = each(false, true)
  tab.set_reduced_motion(is_reduced)
  play_keys(tab, "ruld")
  tab.click("Tear it off")
  expect tab.is_visible(css(".torn")) == not is_reduced
  settle(tab)
  expect not tab.is_visible(css(".torn"))
}

test "shading leaves the grooves pale, and a deeper one wider" {
  tab = open_tab("/")
  play_keys(tab, "Ruld ")
  settle(tab)
  expect look_at(tab, 405.0, 576.0) == :paper and look_at(tab, 405.0, 585.0) == :paper
  expect look_at(tab, 405.0, 216.0) == :paper and look_at(tab, 405.0, 226.0) == :shading
  expect look_at(tab, 140.0, 420.0) == :shading
}

// A chevron has less red than this, and a ruled line has more.
const chevron_red = 180

// How many dark marks there are along a groove that runs this way, within 14 pixels of a point. Any
// further, it would meet the line that skips over them.
fn count_marks(tab: BrowserTab, x: F64, y: F64, way: Direction) -> Int {
  dark = dark_pixels(tab, x, y, way, reach: 14)
  dark.count(along => not dark.has(along - 1))
}

test "a groove has a chevron for each unit of its depth" {
  tab = open_tab("/")
  play_keys(tab, "RlrUld ")
  settle(tab)
  expect count_marks(tab, 440.0, 576.0, :right) == 4 and count_marks(tab, 440.0, 216.0, :right) == 1
}

// The chevrons at each step of "ruld": up column 4, and then everywhere else.
fn chevrons_of_ruld(tab: BrowserTab) -> (List<Int>, List<Int>) {
  across = [(200.0, 576.0), (320.0, 576.0), (440.0, 576.0), (440.0, 216.0), (320.0, 216.0)]
  (
    [276.0, 396.0, 516.0].map(y => count_marks(tab, 500.0, y, :down)),
    across.map(((x, y)) => count_marks(tab, x, y, :right))
      + [count_marks(tab, 260.0, 276.0, :down)],
  )
}

test "a switch changes its groove's chevrons, and leaves the top sheet unshaded or shaded" {
  set_time_limit(120s)
  tab = open_game("First Impression", "ruld")
  tab.click("Tear it off")
  tab.right_click(box(2))
  expect drawn(tab) == "Mon: rUld" and tally(tab) == "3 of 7 strokes left"
  expect top_sheet(tab) == "Tuesday" and look_at(tab, 140.0, 420.0) == :paper
  tab.click("Shade it")
  expect chevrons_of_ruld(tab) == ([2, 2, 2], [1, 1, 1, 1, 1, 1])
  tab.right_click(box(2))
  expect top_sheet(tab) == "Tuesday" and look_at(tab, 140.0, 420.0) == :shading
  expect chevrons_of_ruld(tab) == ([1, 1, 1], [1, 1, 1, 1, 1, 1])
}

test "a switch redraws its line at the new pressure, even in the middle of a slide" {
  tab = open_tab("/")
  lines = ["R", "r"].map(letter => {
    play_keys(tab, letter)
    wait(500ms)
    line = dark_pixels(tab, 260.0, 576.0, :down)
    tab.press("z")
    line
  })

  expect lines[0] != lines[1]

  play_keys(tab, "r")
  for line in lines {
    tab.right_click(box(1))
    expect dark_pixels(tab, 260.0, 576.0, :down) == line
  }
}

// Whether the chevrons at a point have their tips further this way than their arms.
fn chevrons_point(tab: BrowserTab, x: F64, y: F64, way: Direction, reach: Int = 10) -> Bool {
  tips = middle_of_marks(dark_pixels(tab, x, y, way, reach: reach))
  [-3.5, 3.5].all(aside => {
    (arm_x, arm_y) = (x + aside * F64(way.downward), y + aside * F64(way.across))
    arms = middle_of_marks(dark_pixels(tab, arm_x, arm_y, way, reach: reach))
    tips > arms + 1.0
  })
}

fn middle_of_marks(dark: [Int]) -> F64 {
  expect not dark.is_empty()
  F64(dark.sum()) / F64(dark.size)
}

// On a short line through a point, how far past it each pixel is that's darker than the ruling.
fn dark_pixels(tab: BrowserTab, x: F64, y: F64, way: Direction, reach: Int = 10) -> List<Int> {
  (left, top) = on_board(tab, x, y)
  List.filled_by(2 * reach + 1, i => i - reach).filter(along => {
    tab.color_at(board, left + F64(along * way.across), top + F64(along * way.downward)).r
      < chevron_red
  })
}

test "chevrons point the way that their groove was last drawn" {
  tab = open_tab("/")
  play_keys(tab, "udruld ")
  settle(tab)
  expect chevrons_point(tab, 440.0, 576.0, :right) and chevrons_point(tab, 500.0, 516.0, :up)
  expect chevrons_point(tab, 440.0, 216.0, :left) and chevrons_point(tab, 260.0, 276.0, :down)

  // This one was drawn up, and then down.
  expect chevrons_point(tab, 140.0, 396.0, :down) and not chevrons_point(tab, 140.0, 396.0, :up)
}

test "a groove's chevrons can be read under a hard line" {
  set_time_limit(120s)
  tab = open_game("Palimpsest", "DLd rUlD U", is_animated: true)
  settle(tab)

  // The cells are 80 wide, and the line runs right along row 4, and then up column 2.
  expect look_at(tab, 132.0, 436.0) == :lead and look_at(tab, 200.0, 376.0) == :lead
  expect count_marks(tab, 160.0, 436.0, :right) == 3 and chevrons_point(tab, 160.0, 436.0, :right)

  // A shorter reach leaves out the line, and would still meet a second chevron.
  tip = dark_pixels(tab, 200.0, 396.0, :down, reach: 6)
  expect tip[tip.size - 1] - tip[0] < 3 and chevrons_point(tab, 200.0, 396.0, :down, reach: 6)
}

// The pencil leans up and to the right of its tip, and has its badges all round that.
fn is_under_pencil(tip: Point, spot: Point) -> Bool {
  offset = spot - tip
  offset.length() < 170.0 and offset.x > -50.0 and offset.y < 50.0
}

fn point_along(maze: Maze, step: Step, share: F64) -> Point {
  center(maze, step.from).toward(center(maze, step.to()), share)
}

// The pixels through a groove's chevrons, at their tips and their arms, to just past each end.
fn chevron_pixels(tab: BrowserTab, maze: Maze, groove: Groove) -> List<TestColor> {
  heading = groove.drawn.heading
  reach = 4 * groove.depth
  [-3.5, 0.0, 3.5].flat_map(aside => {
    middle = point_along(maze, groove.drawn, 0.5) + unit(heading.clockwise()) * aside
    spots = List.filled_by(reach + 1, i => middle + unit(heading) * F64(2 * i - reach))
    spots.map(spot => color_at(tab, spot.x, spot.y))
  })
}

test "no line, light or hard, touches the chevrons of a groove that it runs along" {
  set_time_limit(120s)
  (index, above, line) = each((0, "RlRUld ", "d"), (11, "DLd rUlD ", "ud"))
  letters = each(line, line.upper_ascii())
  (before, after) = (played(pads[index], above), played(pads[index], above + letters))
  sheet = after.sheet(after.page)
  steps = after.strokes[before.strokes.size..].flat_map(stroke => stroke.path)
  tips = [sheet.maze.start, after.pencil()].map(cell => center(sheet.maze, cell))
  in_sight = steps.filter(step => {
    tips.all(tip => not is_under_pencil(tip, point_along(sheet.maze, step, 0.5)))
  })

  // It looks at one groove of each depth and direction.
  followed = in_sight.filter_map(step => sheet.dents.grooves.get(step.edge()))
  grooves = Map.of(followed, it => ((it.depth, it.drawn.heading), it)).values()
  expect grooves.size >= 2

  tab = open_game(pads[index].title, above)
  bare = grooves.map(groove => chevron_pixels(tab, sheet.maze, groove))
  play_keys(tab, letters)
  for i, groove in grooves {
    expect bare[i].any(pixel => pixel.r < chevron_red)
    expect chevron_pixels(tab, sheet.maze, groove) == bare[i]

    // The line still shows at both ends.
    for spot in [0.15, 0.85].map(share => point_along(sheet.maze, groove.drawn, share)) {
      expect color_at(tab, spot.x, spot.y).r < chevron_red
    }
  }
}

test "a pencil that meets a groove side on turns the way that its chevrons point" {
  tab = open_tab("/")
  play_keys(tab, "ruld ")
  settle(tab)
  expect chevrons_point(tab, 500.0, 276.0, :up) and chevrons_point(tab, 500.0, 396.0, :up)

  // The second stroke comes in between those two, where both ways are open.
  play_keys(tab, "uR")
  settle(tab)
  expect look_at(tab, 500.0, 300.0) == :lead and look_at(tab, 500.0, 372.0) == :paper
}

test "a stroke that was undone leaves no groove" {
  tab = open_tab("/")
  play_keys(tab, "U")
  tab.press("z")
  play_keys(tab, "ruld ")
  settle(tab)
  expect look_at(tab, 140.0, 420.0) == :shading
}

test "rubbing shades just where it goes, until most is done, and spends no stroke" {
  tab = open_tab("/")
  play_keys(tab, "ruld")
  tab.click("Tear it off")
  point_at(tab, 140.0, 620.0)
  point_at(tab, 80.0, 180.0)
  tab.pointer_down()
  point_at(tab, 560.0, 180.0)
  expect look_at(tab, 140.0, 190.0) == :shading and look_at(tab, 140.0, 620.0) == :paper
  expect tab.is_visible("Shade it")

  for y in [260.0, 340.0, 420.0, 500.0] {
    point_at(tab, 560.0, y)
    point_at(tab, 80.0, y)
  }

  point_at(tab, 80.0, 600.0)
  tab.pointer_up()
  settle(tab)
  expect look_at(tab, 140.0, 620.0) == :shading and tally(tab) == "3 of 7 strokes left"
}

test "the pencil rests where its stroke ended" {
  tab = open_tab("/")
  expect look_at(tab, 182.0, 533.0) == :pencil
  play_keys(tab, "u")
  settle(tab)
  expect look_at(tab, 182.0, 173.0) == :pencil and look_at(tab, 182.0, 533.0) == :paper
}

test "a sheet comes to the top clean, whatever was rubbed before" {
  tab = open_tab("/")
  play_keys(tab, "ruld")
  tab.click("Tear it off")
  click_at(tab, spot_on_pad(tab, 140.0, 400.0))
  expect look_at(tab, 130.0, 410.0) == :shading
  tab.press("z")
  play_keys(tab, "d")
  tab.click("Tear it off")
  expect look_at(tab, 130.0, 410.0) == :paper
}

fn color_at(tab: BrowserTab, x: F64, y: F64) -> TestColor {
  (left, top) = on_board(tab, x, y)
  tab.color_at(board, left, top)
}

test "before it's shaded a sheet shows its grooves faintly, and without their chevrons" {
  tab = open_tab("/")
  play_keys(tab, "Ruld")
  tab.click("Tear it off")
  faint = TestColor { r: 0xf2, g: 0xea, b: 0xd5, a: 255 }
  expect color_at(tab, 405.0, 576.0) == faint and color_at(tab, 405.0, 216.0) == faint
  expect color_at(tab, 140.0, 420.0) != faint
  expect dark_pixels(tab, 440.0, 576.0, :right).is_empty()
    and count_marks(tab, 440.0, 576.0, :right) == 0
  tab.click("Shade it")
  settle(tab)
  expect count_marks(tab, 440.0, 576.0, :right) == 2
}

test "the third page shows the second's dents, and the first's hard ones more shallowly" {
  tab = open_game("Bear Down", "LDrU ", is_animated: true)
  settle(tab)
  expect count_marks(tab, 176.0, 300.0, :right) == 2 and look_at(tab, 440.0, 396.0) == :shading
  play_keys(tab, "ll ")
  settle(tab)
  expect count_marks(tab, 176.0, 300.0, :right) == 1 and look_at(tab, 440.0, 396.0) == :paper
  expect chevrons_point(tab, 176.0, 300.0, :left)
}

test "a later page of the largest pad has a wall drawn just where the pencil can't go" {
  set_time_limit(120s)
  tab = open_game("Palimpsest", "DLd", is_animated: true)
  tab.click("Tear it off")

  // The pencil follows the pointer off the maze, whose cells are 80 wide.
  point_at(tab, 600.0, 130.0)
  for i in 0..36 {
    from = Cell { column: i % 6, row: i / 6 }
    for heading in [Direction.right, :down] {
      x = 120 + 80 * from.column + 40 * heading.across
      y = 196 + 80 * from.row + 40 * heading.downward
      is_drawn = look_at(tab, F64(x), F64(y)) == :blue_ink
      expect is_drawn != pads[11].mazes[1].allows(Step { from, heading })
    }
  }
}

test "the arrow on a badge points away from the pencil" {
  tab = open_tab("/")

  // The badges are 36 from the pencil, and an arrow's white tip is about 2 further.
  expect color_at(tab, 178.0, 576.0).r > 200 and color_at(tab, 174.0, 576.0).r < 60
  expect color_at(tab, 140.0, 538.0).r > 200 and color_at(tab, 140.0, 542.0).r < 60
}

// Where there's ink on a line through the small letters of the sheet's heading.
fn heading_ink(tab: BrowserTab) -> List<Int> {
  List.filled_by(170, i => 70 + i).filter(x => color_at(tab, F64(x), 100.0).r < 150)
}

// A test can't read a canvas's letters. But the heading, which starts at x = 78, has to be as long
// as that day's caption under the small pages. That's in the same face, at 16 pixels to its 25
// units.
fn is_as_long_as(tab: BrowserTab, ink: [Int], day: Str) -> Bool {
  caption = tab.bounding_box(css(".sheets strong", text: day))
  (F64(ink[ink.size - 1] - 78) - caption.width * 25.0 / 16.0).abs() < 6.0
}

test "the heading changes from Monday to Tuesday with a tear, and back with Undo" {
  set_time_limit(120s)
  tab = open_game("First Impression", "")
  monday = heading_ink(tab)
  play_keys(tab, "ruld ")
  tuesday = heading_ink(tab)
  expect is_as_long_as(tab, monday, "Monday") and is_as_long_as(tab, tuesday, "Tuesday")
  expect tuesday != monday
  tab.click("Undo")
  expect heading_ink(tab) == monday
}

test "each sheet of the thickest pad is headed with its own day" {
  set_time_limit(120s)
  tab = open_game("Palimpsest", "")
  days = ["Monday", "Tuesday", "Wednesday", "Thursday", "Friday"]
  var headings = List<List<Int>>()
  for page, letters in ["", "DLd ", "rUlD ", "Ud ", "lr "] {
    play_keys(tab, letters)
    ink = heading_ink(tab)
    expect is_as_long_as(tab, ink, days[page]) and not headings.has(ink)
    headings.push(ink)
  }
}
