// The game that's being played, and everything that the player can do to it.
import ./dents { Pressure }
import ./game { Game, Move }
import ./grid { Direction }
import ./pads { pads }

pub var game = Game(pads[0])
pub var pressure = Pressure.light

pub fn choose_pressure(chosen: Pressure) { @pressure = chosen }

pub fn push(heading: Direction) { @game.draw(Move { heading, pressure: @pressure }) }

// Does whatever comes between one page's strokes and the next's.
pub fn go_on() {
  match @game.phase() {
    :page_solved => @game.tear()
    :unshaded => @game.shade()
    else => return
  }
}

pub fn undo() { rewind(max(@game.strokes.size - 1, 0)) }

// Takes back strokes until only `count` are left.
pub fn rewind(count: Size) { @game.rewind(count) }
