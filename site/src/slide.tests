import ./dents { Pressure, Stroke, dents_on }
import ./grid { Cell }

const open_field = Maze { size: 5, start: cell(0, 2), ring: cell(4, 4) }

fn cell(column: Int, row: Int) -> Cell { Cell { column, row } }

// A stroke on the page above, with a letter for each step, as in "rrd".
fn groove(from: Cell, letters: Str, pressure: Pressure = :light) -> Stroke {
  var path = List<Step>()
  for letter in letters.bytes {
    heading = Direction.all.first_where(it => it.name[0] == letter) else panic("not a direction")
    path.push(Step { from: path.last()?.to() else from, heading })
  }

  Stroke { page: 0, pressure, path }
}

// Pushes the pencil right along the middle row, and spells out where it goes.
fn ride(above: [Stroke], maze: Maze = open_field) -> Text {
  sheet = Sheet { maze, dents: dents_on(1, above) }
  path = sheet.slide(Step { from: maze.start, heading: :right })
  path.map(step => step.heading.name[..1]).join("")
}

fn with_wall(from: Cell, heading: Direction) -> Maze {
  Maze { ..open_field, walls: Set.of([Step { from, heading }.edge()]) }
}

test "on flat paper the pencil slides to the border, a wall or the ring" {
  expect ride([]) == "rrrr"
  expect ride([], maze: with_wall(cell(2, 2), :right)) == "rr"
  expect ride([], maze: with_wall(cell(0, 2), :right)) == ""
  expect ride([], maze: Maze { ..open_field, ring: cell(3, 2) }) == "rrr"
}

test "it follows a groove round corners, and slides on when that ends" {
  expect ride([groove(cell(0, 2), "rurrd")]) == "rurrddd"
}

test "it follows a groove backward too" { expect ride([groove(cell(2, 0), "ddl")]) == "rruu" }

test "it catches in a groove across its way, and goes the way that was drawn" {
  expect ride([groove(cell(2, 0), "dddd")]) == "rrdd"
  expect ride([groove(cell(2, 4), "uuuu")]) == "rruu"
}

test "it turns against a groove's direction where the other way ends, is walled or is shallower" {
  across = groove(cell(2, 0), "dddd")
  expect ride([groove(cell(2, 0), "dd")]) == "rruu"
  expect ride([across], maze: with_wall(cell(2, 2), :down)) == "rruu"
  expect ride([across, groove(cell(2, 0), "dd")]) == "rruu"
}

test "where its own groove ends, it turns into one that runs across, even if that's no deeper" {
  own = groove(cell(0, 2), "rr", pressure: each(Pressure.light, Pressure.hard))
  expect ride([own, groove(cell(2, 0), "dddd")]) == "rrdd"
}

test "at a crossing it takes the deeper groove, or goes straight if they tie" {
  along = groove(cell(0, 2), "rrrr")
  across = groove(cell(2, 0), "dddd")
  expect ride([along, Stroke { ..across, pressure: :hard }]) == "rrdd"
  expect ride([Stroke { ..along, pressure: :hard }, across]) == "rrrr"
  expect ride([along, across]) == "rrrr"
  expect ride([Stroke { ..along, pressure: :hard }, across, across]) == "rrrr"
}

test "at a fork it takes the deeper branch, or goes straight if they tie" {
  upward = groove(cell(2, 2), "uu")
  expect ride([upward, groove(cell(2, 4), "uu", pressure: :hard)]) == "rrdd"
  expect ride([upward, groove(cell(2, 2), "dd")]) == "rrrr"
}

test "a groove that runs under a wall doesn't count" {
  grooves = [groove(cell(2, 2), "uu", pressure: :hard), groove(cell(2, 2), "dd")]
  expect ride(grooves) == "rruu"
  expect ride(grooves, maze: with_wall(cell(2, 2), :up)) == "rrdd"
}

test "a push takes the pencil out of the groove that it rests in" {
  expect ride([groove(cell(0, 0), "dddd", pressure: :hard)]) == "rrrr"
}

test "a loop of grooves is followed once" {
  expect ride([groove(cell(1, 2), "rruulldd")]) == "rrruulldd"
}

test "a stroke ends, and dents no edge twice, whatever the grooves" (
  marks: List<(u8, u8, Direction, Pressure)>,
) {
  above = marks.map(((column, row, heading, pressure)) => {
    Stroke { page: 0, pressure, path: [Step { from: cell(column % 5, row % 5), heading }] }
  })

  sheet = Sheet { maze: open_field, dents: dents_on(1, above) }
  for heading in Direction.all {
    path = sheet.slide(Step { from: cell(2, 2), heading })
    expect 1 <= path.size <= 25
    expect Set.of(path.map(step => step.edge())).size == path.size
  }
}
