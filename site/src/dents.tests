import ./grid { Cell }

const east = Step { from: Cell { column: 0, row: 0 }, heading: :right }

fn depths_down_the_pad(strokes: [Stroke]) -> List<Int> {
  List.filled_by(5, page => dents_on(page, strokes).depth(east.edge()))
}

test "a light stroke dents one sheet, and a hard one dents two" {
  light = Stroke { page: 1, pressure: :light, path: [east] }
  expect depths_down_the_pad([light]) == [0, 0, 1, 0, 0]
  expect depths_down_the_pad([Stroke { ..light, pressure: :hard }]) == [0, 0, 2, 1, 0]
}

test "dents add up whichever way they were drawn, and the latest gives the direction" {
  strokes = [
    Stroke { page: 0, pressure: :hard, path: [east] },
    Stroke { page: 1, pressure: :light, path: [east.reversed()] },
  ]
  expect depths_down_the_pad(strokes) == [0, 2, 2, 0, 0]
  expect dents_on(1, strokes).leads(east) and not dents_on(1, strokes).leads(east.reversed())
  expect dents_on(2, strokes).leads(east.reversed()) and not dents_on(2, strokes).leads(east)
}

test "paper that no stroke crossed stays flat" {
  dents = dents_on(1, [Stroke { page: 0, pressure: :hard, path: [east] }])
  expect dents.grooves.keys() == [east.edge()]
}
