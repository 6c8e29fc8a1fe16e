// Animation. The game itself changes at once and the picture catches up, so no input has to wait.
import ./game { Game }
import ./picture/scene { Motion, Movement }

pub var current: Motion? = none

// The game as it was just before a tear, for as long as that sheet is in the air.
pub var torn: Game? = none

fn is_unwanted() -> Bool { Window.matches_media("(prefers-reduced-motion: reduce)") }

pub action start(movement: Movement, length: Duration) {
  restart if running

  @current = none
  if is_unwanted() { return }
  @current = Motion { movement, progress: 0.0 }
  began = await Window.next_frame()
  loop {
    progress = (await Window.next_frame() - began) / F64(length.ms())
    if progress >= 1.0 { break }
    @current = Motion { movement, progress }
  }

  @current = none
}

// board.css makes the sheet fly, and takes the same time.
pub action toss(before: Game) {
  restart if running

  if is_unwanted() { return }
  @torn = before
  await sleep(900ms)
  @torn = none
}

pub fn stop() {
  start.stop()
  toss.stop()
  @current = none
  @torn = none
}
