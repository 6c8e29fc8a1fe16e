// The game that's being played, and everything that the player can do to it.
import ./dents { Pressure }
import ./game { Game, Move }
import ./grid { Direction }
import ./pads { pads }

pub var game = Game(pads[0])
pub var pressure = Pressure.light

pub fn push(heading: Direction) { @game.draw(Move { heading, pressure: @pressure }) }

// Does whatever comes between one page's strokes and the next's.
pub fn go_on() {
  match @game.phase() {
    :page_solved => @game.tear()
    :unshaded => @game.shade()
    else => return
  }
}
