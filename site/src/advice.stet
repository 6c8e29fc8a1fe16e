// The hint that the player has asked for.
import ./game { Game }
import ./hand
import ./play
import ./solver { Hint }

data Answer { game: Game, hint: Hint }

var answer: Answer? = none

// A hint only holds for the position that it was asked in, and gives way to news of a Redo.
pub live hint: Hint? = if @answer?.game == play.game and play.snag is none {
  @answer?.hint
} else {
  none
}

pub live preview = if @hint is some(:play(move)) { play.game.preview(move) } else { none }

pub action ask() {
  skip if running

  // The search can take a moment on the last pads, so first let the page say that it's thinking.
  await sleep(30ms)
  play.dismiss_snag()
  found = solver.hint(play.game) else return
  @answer = Answer { game: play.game, hint: found }
  if @preview is some(stroke) {
    play.choose_pressure(stroke.pressure)
    hand.stop_aiming()
  }
}
