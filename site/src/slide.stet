// Where the pencil goes once it has been pushed.
import ./dents { Dents }
import ./grid { Direction, Step }
import ./maze { Maze }

// A page as the pencil finds it.
pub data Sheet { maze: Maze, dents: Dents }

// A groove can run under a wall, but the pencil can't follow it there.
fn Sheet.pull(self, step: Step) -> Int {
  claim if @maze.allows(step) { result == @dents.depth(step.edge()) } else { result == 0 }

  if @maze.allows(step) { @dents.depth(step.edge()) } else { 0 }
}

// The step that the pencil takes after this one, or none if it runs into a wall.
pub fn Sheet.steer(self, last: Step) -> Step? {
  spec straight = last.then(last.heading)
  spec turns = [last.then(last.heading.counterclockwise()), last.then(last.heading.clockwise())]
  spec goes_straight = if @maze.allows(straight) { result == straight } else { result is none }

  // It turns into a groove that's deeper than every other way on.
  claim every i in 0..2 {
    if @pull(turns[i]) > max(@pull(straight), @pull(turns[1 - i])) { result == turns[i] }
  }

  // A deeper groove that runs right across its way is followed in the direction that it was drawn.
  // If the two halves were drawn opposite ways, they're two grooves, and they tie.
  claim every i in 0..2 {
    if @pull(turns[0]) == @pull(turns[1]) > @pull(straight) {
      if @dents.leads(turns[0]) == @dents.leads(turns[1]) {
        goes_straight
      } else {
        (result == turns[i]) == @dents.leads(turns[i])
      }
    }
  }

  // It goes straight on flat paper, at a tie, and past a shallower groove.
  claim if (every turn in turns { @pull(turn) <= @pull(straight) }) { goes_straight }

  // It never jumps, doubles back, passes through a wall or turns on flat paper.
  claim if result is some(next) {
    @maze.allows(next) and (next == straight or (turns.has(next) and @dents.depth(next.edge()) > 0))
  }

  ahead = last.then(last.heading)
  if @deeper_turn(last) is some(turn) and @pull(turn) > @pull(ahead) { return turn }
  if @maze.allows(ahead) { ahead } else { none }
}

fn Sheet.deeper_turn(self, last: Step) -> Step? {
  left = last.then(last.heading.counterclockwise())
  right = last.then(last.heading.clockwise())
  left_rank = (@pull(left), @dents.leads(left))
  right_rank = (@pull(right), @dents.leads(right))
  if left_rank > right_rank { left } else if right_rank > left_rank { right } else { none }
}

// The path of a stroke that begins with this step. The player's push takes the pencil out of any
// groove that it rests in, and after that the paper steers.
pub fn Sheet.slide(self, push: Step) -> List<Step> {
  claim terminates
  claim if @maze.allows(push) { result.first() == push } else { result.is_empty() }
  claim every step in result { @maze.allows(step) }
  claim every i in 1..result.size { @steer(result[i - 1]) == result[i] }
  claim every i in 1..result.size { result[i].from == result[i - 1].to() }

  // It never crosses a wall or the border, and nothing else refuses a push. These aren't worded by
  // `allows`, so a slip there breaks them.
  claim every step in result { not is_blocked(@maze, step) }
  claim result.is_empty() == is_blocked(@maze, push)

  // It stops at the ring, at its own line or at a wall, and nowhere else.
  claim every i in 1..result.size { not @halts_after(result[..i]) }
  claim if result.last() is some(last) { @halts_after(result) or @steer(last) is none }

  // It never stops early, while the paper could still steer it on to somewhere.
  claim if result.last() is some(last) and @steer(last) is not none {
    last.to() == @maze.ring or (any step in result { step.from == last.to() })
  }

  // It never overshoots the ring, and never leaves a cell twice.
  claim every i in 1..result.size {
    result[i].from != @maze.ring and (every j in 0..i { result[j].from != result[i].from })
  }

  if not @maze.allows(push) { return [] }
  var path: List<Step> = [push]
  while not @halts_after(path) {
    decreases @maze.size * @maze.size + 1 - path.size

    proof fits_in_maze(@maze, path[1..])
    next = @steer(path[path.size - 1]) else break
    path.push(next)
  }

  path
}

spec fn is_blocked(maze: Maze, step: Step) -> Bool {
  to = step.to()
  is_outside = min(to.column, to.row) < 0 or max(to.column, to.row) >= maze.size
  is_outside or (any wall in maze.walls { wall == step.edge() })
}

// A loop of grooves would carry the pencil round forever, so a stroke ends where it meets itself.
fn Sheet.halts_after(self, path: [Step]) -> Bool {
  end = path[path.size - 1].to()
  end == @maze.ring or path.any(step => step.from == end)
}

// Steps that each leave a different cell of a maze can't outnumber its cells.
proof fn fits_in_maze(maze: Maze, steps: [Step]) {
  require every step in steps { maze.contains(step.from) }
  require every i, step in steps {
    every j in 0..i { steps[j].from != step.from }
  }

  claim steps.size <= maze.size * maze.size

  pigeonhole_in_range(
    steps,
    step => step.from.row * maze.size + step.from.column,
    0,
    maze.size * maze.size,
  )
}

// A groove that's under a wall makes no difference, however deep it is.
pub proof fn walls_cancel_grooves(maze: Maze, a: Dents, b: Dents, last: Step) {
  require every heading: Direction {
    next = last.then(heading)
    if maze.allows(next) { a.grooves.get(next.edge()) == b.grooves.get(next.edge()) }
  }

  claim Sheet { maze, dents: a }.steer(last) == Sheet { maze, dents: b }.steer(last)
}
