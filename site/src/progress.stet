// What's remembered between visits. Pads are known by their titles.
import json { Json }
import ./attempt { Attempt, KeptStroke }
import ./game { Game, Move, Pad, move_of }

// A game is saved as its moves. They're played again through the rules, so no saved text can break
// those. A saved score is taken on trust.
pub type Progress {
  pub readonly last_pad: Text = "",
  pub readonly drawn: Map<Text, List<Move>> = Map(),
  pub readonly kept: Map<Text, List<KeptStroke>> = Map(),
  pub readonly best: Map<Text, Int> = Map(),
}
  // No method loses a best score or makes it worse, even one that's added later.
  claim every method {
    every pad, before in old @best { @best.get(pad) is some(now) and now <= before }
  }

// Saves have always had the drawn strokes under "attempts".
pub Progress is Json { drawn as "attempts" }

pub fn Progress.new() -> Progress { Progress {} }

pub fn Progress.record(edit self, attempt: Attempt) {
  spec game = attempt.game

  // Only a finished pad earns a score.
  claim if game.phase() != :finished { identical(@best, old @best) }

  // A finished game's score is kept if it's the pad's first, or better than the one before.
  claim if game.phase() == :finished {
    if (old @best).get(game.pad.title) is some(before) and before <= game.strokes.size {
      @best.get(game.pad.title) == before
    } else {
      @best.get(game.pad.title) == game.strokes.size
    }
  }

  // Finishing in the fewest strokes earns a star, nothing else does, and a worse try leaves it.
  claim if (@best.get(game.pad.title) else game.pad.fewest) >= game.pad.fewest {
    is_perfect = game.phase() == :finished and game.strokes.size == game.pad.fewest
    @has_star(game.pad) == (is_perfect or (old self).has_star(game.pad))
  }

  // Its moves and kept strokes replace those that were saved for its pad, and no other pad is
  // touched.
  claim @last_pad == game.pad.title and @drawn.get(game.pad.title) == game.strokes.map(move_of)
  claim @kept.get(game.pad.title) == attempt.kept
  claim every other: Text {
    if other != game.pad.title {
      @best.get(other) == (old @best).get(other)
        and @drawn.get(other) == (old @drawn).get(other)
        and @kept.get(other) == (old @kept).get(other)
    }
  }

  (title, strokes) = (attempt.game.pad.title, attempt.game.strokes)
  @last_pad = title
  @drawn[title] = strokes.map(move_of)
  @kept[title] = attempt.kept
  if attempt.game.phase() == :finished {
    @best[title] = min(strokes.size, @best.get(title) else strokes.size)
  }
}

pub fn Progress.resume(self, pad: Pad) -> Attempt {
  claim identical(result.game.pad, pad)
  claim if not @drawn.has(pad.title) { result.game.strokes.is_empty() }
  claim if not @kept.has(pad.title) { result.kept.is_empty() }

  // The game that was recorded comes back stroke for stroke, and so with the same dents.
  claim every played: Game {
    if identical(played.pad, pad) and @drawn.get(pad.title) == played.strokes.map(move_of) {
      result.game.strokes == played.strokes
    }
  }

  // So do its kept strokes.
  claim every played: Attempt {
    if identical(played.game.pad, pad)
        and @drawn.get(pad.title) == played.game.strokes.map(move_of)
        and @kept.get(pad.title) == played.kept {
      result.kept == played.kept
    }
  }

  var game = Game(pad)
  if @drawn.get(pad.title) is some(moves) { game.replay(moves) }
  Attempt(game, saved: @kept.get(pad.title) else [])
}

// Resumes a pad, and makes it the one to come back to.
pub fn Progress.open(edit self, pad: Pad) -> Attempt {
  // Looking at a pad costs no strokes, drawn or kept, and no score.
  claim identical(self, Progress { ..old self, last_pad: pad.title })

  @last_pad = pad.title
  @resume(pad)
}

pub fn Progress.has_star(self, pad: Pad) -> Bool { @best.get(pad.title) == pad.fewest }
