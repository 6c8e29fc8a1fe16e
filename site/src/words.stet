// What the page says about a game.
import ./solver { Hint }
import ./attempt { Snag }
import ./game { Game, Move }
import ./grid { Cell, Direction, Step }

const days = ["Monday", "Tuesday", "Wednesday", "Thursday", "Friday", "Saturday", "Sunday"]

// Each page is named for a day, so that its dents are yesterday's.
pub fn day(page: Int) -> Text { days[page % days.size] }

pub fn move(it: Move) -> Text { "{it.pressure.name} {it.heading.name}" }

// A finished pad has its stamp in this place.
pub fn strokes_left(game: Game) -> Text {
  if game.phase() == :finished { return "" }
  "{game.strokes_left().with_noun("stroke", "strokes")} left"
}

// What has happened, and what to do next.
pub fn prompt(game: Game) -> Text {
  match game.phase() {
    :unshaded => "Rub the page to reveal yesterday's dents."
    :drawing if game.page == 0 =>
      "Slide the pencil to the ring: click, swipe or use the arrow keys."
    :drawing => "The pale grooves will catch the pencil and steer it."
    :page_solved => "{day(game.page)} is done."
    :out_of_strokes => "You're out of strokes. Go back, and leave better dents."
    :finished if game.strokes.size == game.pad.fewest =>
      "Finished in {game.strokes.size} strokes, the fewest possible."
    :finished => "Finished in {game.strokes.size} strokes. It can be done in {game.pad.fewest}."
  }
}

pub table snag(it: Snag) -> Str {
  :blocked         => "A wall blocks the next kept stroke."
  :ended_elsewhere => "That stroke now ends somewhere else."
  :short_of_ring   => "Redo would now reach the ring, and drop the day's other strokes."
}

pub fn advice(game: Game, hint: Hint) -> Text {
  match hint {
    :play(it) if game.phase() == :drawing => "Try a {it.pressure.name} stroke {it.heading.name}."
    :play(_) => "So far, so good. The pad can still be finished."
    :go_back(_) => "The pad can't be finished from here."
  }
}

// The picture in words, for someone who can't see it.
pub fn description(game: Game) -> Text {
  maze = game.maze()
  exits = Direction.all.filter(heading => maze.allows(Step { from: game.pencil(), heading }))
  "{day(game.page)}'s maze. The pencil is at {place(game.pencil())}, and the ring is at "
    + "{place(maze.ring)}. Open ways: {exits.map(it => it.name).join(", ")}."
}

fn place(cell: Cell) -> Text { "column {cell.column + 1}, row {cell.row + 1}" }
