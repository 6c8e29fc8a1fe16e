import ./game { Game, Move, Pad }
import ./grid { Direction }

// Reads moves such as "rD l". A capital is a hard stroke, and a space marks a new page for the eye.
pub fn moves(letters: Str) -> List<Move> {
  letters.replace(" ", "").bytes.map(letter => {
    index = "urdlURDL".find(letter) else panic("not a move")
    Move { heading: Direction.all[index % 4], pressure: if index < 4 { :light } else { :hard } }
  })
}

pub fn played(pad: Pad, letters: Str) -> Game {
  var game = Game(pad)
  game.replay(moves(letters))
  game
}
