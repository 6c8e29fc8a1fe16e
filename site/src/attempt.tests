import ./game { Pad }
import ./helpers { moves, played, spelled }
import ./pads { pads }

// Plays, and goes back to the start.
fn taken_back(letters: Str, pad: Pad = pads[0]) -> Attempt {
  var attempt = Attempt(played(pad, letters))
  attempt.rewind(0)
  attempt
}

fn by_hand(take attempt: Attempt, letters: Str) -> Attempt {
  for move in moves(letters) { attempt.draw(move) }
  attempt
}

test "a stroke that's taken back is kept with its day, its move and its end, in playing order" {
  var attempt = Attempt(played(pads[0], "rUld ur"))
  attempt.rewind(5)
  attempt.rewind(3)
  expect attempt.game == played(pads[0], "rUl") and spelled(attempt.kept) == "d ur"
  attempt.rewind(1)
  expect spelled(attempt.kept) == "Uld ur"
  expect attempt.kept[0]
    == KeptStroke { page: 0, move: moves("U")[0], end: Cell { column: 3, row: 0 } }
}

test "a stroke the same way replaces one kept stroke, at either pressure" {
  expect spelled(by_hand(taken_back("rlruld d"), each("r", "R")).kept) == "lruld d"
}

test "a stroke another way drops its own day's kept strokes, and a push into a wall drops none" {
  expect spelled(by_hand(taken_back("rlruld d"), "ru").kept) == " d"
  expect by_hand(taken_back("rlruld d"), "l") == taken_back("rlruld d")
}

test "a stroke doesn't replace the next day's kept stroke, though it goes the same way" {
  expect spelled(by_hand(taken_back("ruld ur"), "udu").kept) == " ur"
}

test "reaching the ring drops the rest of the day's kept strokes" {
  var attempt = Attempt(played(pads[11], "DLd rUlD Ud lr l"))
  attempt.rewind(6)
  attempt = by_hand(attempt, "d")
  for letters in ["Ud", "l"] {
    attempt.tear()
    attempt.shade()
    attempt = by_hand(attempt, letters)
  }

  expect attempt.game.phase() == :page_solved and spelled(attempt.kept) == "    l"
}

test "starting again leaves nothing drawn or kept" {
  var attempt = by_hand(taken_back("ruld d"), each("", "ru"))
  expect not attempt.is_blank()
  attempt.start_again()
  expect attempt == Attempt(Game(pads[0])) and attempt.is_blank()
}

// README.md's rules for kept strokes, Redo and switching, with a list of kept strokes for each day.
data Model { game: Game, days: List<List<KeptStroke>> }

fn Model.undo(edit self) {
  last = copy (@game.strokes.last() else return)
  move = Move { heading: last.path[0].heading, pressure: last.pressure }
  @days[last.page].insert(0, KeptStroke { page: last.page, move, end: last.end() })
  @game.undo()
}

fn Model.draw(edit self, move: Move) -> ignorable Bool {
  if not @game.draw(move) { return false }
  edit today = @days[@game.page]
  if today.first()?.move.heading == move.heading { _ = today.remove(0) } else { today.clear() }
  if @game.pencil() == @game.maze().ring { today.clear() }
  true
}

fn Model.redo(edit self, times: Int) -> Snag? {
  for _ in 0..times {
    if @game.phase() is :finished | :out_of_strokes { return none }
    day = if @game.phase() == :page_solved { @game.page + 1 } else { @game.page }
    next = copy (@days[day].first() else return none)
    @game.tear()
    @game.shade()
    if not @draw(next.move) { return :blocked }
    if @game.pencil() != next.end { return :ended_elsewhere }
  }

  none
}

fn Model.count_strokes(self) -> Int { @game.strokes.size + @days.sum(day => day.size) }

// It takes the player's four steps, and gives up on any Redo that turns out to lose a stroke.
fn Model.switch_pressure(edit self, index: Int) -> Snag? {
  before = copy self
  Stroke { path, pressure, .. } = before.game.strokes[index]
  while @game.strokes.size > index { @undo() }
  @draw(Move { heading: path[0].heading, pressure: if pressure == :hard { :light } else { :hard } })
  for _ in index + 1..before.game.strokes.size {
    var tried = copy self
    snag = tried.redo(1)
    if tried.count_strokes() < before.count_strokes() {
      @game.tear()
      @game.shade()
      return :short_of_ring
    }

    self = tried
    if snag is not none { return snag }
  }

  if before.game.page > @game.page { @game.tear() }
  if not before.game.needs_shading { @game.shade() }
  none
}

// `change` goes back, and draws that stroke again at the other pressure.
type Act = draw(Move) | tear | shade | go_back(u8) | change(u8) | redo(u8) | switch_pressure(u8)

// Each game starts out finished, since strokes at random would seldom get past the first page.
const finished = [
  played(pads[0], "rlruld d"),
  played(pads[1], "LDrU ll u"),
  played(pads[4], "rulD ru"),
  played(pads[11], "DLd rUlD Ud lr l"),
]

expect finished.all(game => game.phase() == :finished)

fn take_step(edit attempt: Attempt, edit model: Model, act: Act) {
  match act {
    :draw(move) => expect attempt.draw(move) == model.draw(move)
    :tear => {
      attempt.tear()
      model.game.tear()
    }
    :shade => {
      attempt.shade()
      model.game.shade()
    }
    :go_back(number) => {
      count = Int(number) % (model.game.strokes.size + 1)
      attempt.rewind(count)
      while model.game.strokes.size > count { model.undo() }
    }
    :change(number) => {
      take_step(edit attempt, edit model, :go_back(number))
      Move { heading, pressure } = attempt.next_to_redo()?.move else return
      other = Move { heading, pressure: if pressure == :hard { :light } else { :hard } }
      take_step(edit attempt, edit model, :draw(other))
    }
    :redo(times) => expect attempt.redo_first(times) == model.redo(times)
    :switch_pressure(number) => {
      if model.game.strokes.is_empty() { return }
      index = Int(number) % model.game.strokes.size
      expect attempt.switch_pressure(index) == model.switch_pressure(index)
    }
  }
}

test "keeping and redoing agree with a plain model, and what's taken back can be redone exactly" (
  pad_number: u8,
  acts: List<Act>,
) {
  game = finished[Int(pad_number) % finished.size]
  var attempt = Attempt(game)
  var model = Model { game, days: game.pad.mazes.map(_ => List<KeptStroke>()) }
  for i, act in acts {
    take_step(edit attempt, edit model, act)
    expect attempt.game == model.game and attempt.kept == model.days.flat_map(day => day)

    var again = copy attempt
    count = i % (attempt.game.strokes.size + 1)
    again.rewind(attempt.game.strokes.size - count)
    for _ in 0..count { expect again.redo_first(1) is none }
    expect again.game.strokes == attempt.game.strokes and again.kept == attempt.kept
  }
}
