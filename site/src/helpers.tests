import ./attempt { KeptStroke }
import ./game { Game, Move, Pad }
import ./grid { Direction }

// Reads moves such as "rD l". A capital is a hard stroke, and a space marks a new page for the eye.
pub fn moves(letters: Str) -> List<Move> {
  letters.replace(" ", "").bytes.map(letter => {
    index = "urdlURDL".find(letter) else panic("not a move")
    Move { heading: Direction.all[index % 4], pressure: if index < 4 { :light } else { :hard } }
  })
}

pub fn played(pad: Pad, letters: Str) -> Game {
  var game = Game(pad)
  game.replay(moves(letters))
  game
}

// Writes kept strokes as `moves` reads them, with a space before each day but Monday.
pub fn spelled(kept: [KeptStroke]) -> Text {
  var letters = "", page = 0
  for stroke in kept {
    letters += " ".repeat(stroke.page - page)
    page = stroke.page
    letter = stroke.move.heading.name[..1]
    letters += if stroke.move.pressure == :hard { letter.upper_ascii() } else { letter }
  }

  letters
}
