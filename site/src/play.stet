// The game that's being played, and everything that the player can do to it.
import ./picture/layout { Point }
import ./picture/rubbing { Rubbing }
import ./motion
import ./dents { Pressure }
import ./game { Game, Move }
import ./grid { Direction }
import ./pads { pads }

pub var game = Game(pads[0])
pub var pressure = Pressure.light
pub var rubbing = Rubbing()

pub fn choose_pressure(chosen: Pressure) { @pressure = chosen }

pub fn push(heading: Direction) {
  if @game.phase() != :drawing { return }
  if @game.draw(Move { heading, pressure: @pressure }) and @game.strokes.last() is some(stroke) {
    motion.start(:slide, 140ms + 65ms * stroke.path.size)
  } else {
    motion.start(:bump(heading), 160ms)
  }
}

// Does whatever comes between one page's strokes and the next's.
pub fn go_on() {
  match @game.phase() {
    :page_solved => tear()
    :unshaded => shade()
    else => return
  }
}

fn tear() {
  motion.stop()
  motion.toss(@game)
  @game.tear()
  @rubbing = Rubbing()
}

pub fn rub(from: Point, to: Point) {
  if @game.phase() != :unshaded { return }
  @rubbing.rub(from, to)
  if @rubbing.is_mostly_done() { shade() }
}

fn shade() {
  @game.shade()
  motion.start(:sweep, 1s)
}

pub fn undo() { rewind(max(@game.strokes.size - 1, 0)) }

// Takes back strokes until only `count` are left.
pub fn rewind(count: Size) {
  motion.stop()
  @game.rewind(count)
}
