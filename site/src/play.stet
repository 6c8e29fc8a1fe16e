// The game that's being played, and everything that the player can do to it.
import storage
import widgets/dialog
import ./sound
import ./progress { Progress }
import ./picture/layout { Point }
import ./picture/rubbing { Rubbing }
import ./motion
import ./attempt { Attempt, Snag }
import ./dents { Pressure }
import ./game { Game, Move, Pad }
import ./grid { Direction }
import ./pads { pads }

const sweep_length = 1s

live saved = storage.slot("progress", Progress())
pub live progress = @saved.value

pub var attempt = last_attempt(@progress)
pub live game = @attempt.game
pub var pressure = Pressure.light
pub var rubbing = Rubbing()

// What stopped the last Redo or switch, for as long as the prompt should say so.
pub var snag: Snag? = none

pub live can_redo = @attempt.next_to_redo() is not none

pub live pad_index = pads.find_where(pad => pad.title == @game.pad.title) else 0

fn last_attempt(from: Progress) -> Attempt {
  from.resume(pads.first_where(pad => pad.title == from.last_pad) else pads[0])
}

// Every change to the strokes ends here.
fn save() {
  @snag = none
  played = @attempt
  @saved.change(it => it.record(played))
}

// A pad is found as it was left, even if it's finished.
pub fn open(pad: Pad) {
  // Looking at a pad takes back no stroke, and records nothing over a saved game.
  claim never uses Game.undo
  claim never uses Progress.record

  motion.stop()

  // `change` reads the newest save, which this tab may not have heard of.
  opened = @saved.change(it => it.open(pad))
  if opened != @attempt { @snag = none }
  @attempt = opened
}

// A press on the pad or a box is dropped if the game changes under it, or the question covers it,
// so that it does nothing unforeseen.
pub fn press_still_counts(began_in: Game) -> Bool { @game == began_in and not restart.running }

pub fn choose_pressure(chosen: Pressure) { @pressure = chosen }

pub fn push(heading: Direction) {
  if @game.phase() != :drawing { return }
  if @attempt.draw(Move { heading, pressure: @pressure }) {
    show_last_stroke()
    save()
  } else {
    show_bump(heading)
  }
}

fn show_last_stroke() {
  stroke = @game.strokes[@game.strokes.size - 1]
  length = 140ms + 65ms * stroke.path.size
  motion.start(:slide, length)
  sound.scratch(length, stroke.pressure == :hard)
  if @game.phase() == :finished { sound.chime(length) }
}

fn show_bump(heading: Direction) {
  motion.start(:bump(heading), 160ms)
  sound.bump()
}

fn show_tear(before: Game) {
  motion.stop()
  motion.toss(before)
  sound.rip()
}

pub fn tear() {
  if @game.phase() != :page_solved { return }
  show_tear(@game)
  @attempt.tear()
  @rubbing = Rubbing()
}

pub fn rub(from: Point, to: Point) {
  if @game.phase() != :unshaded { return }
  @rubbing.rub(from, to)
  sound.rub()
  if @rubbing.is_mostly_done() { take_over_rubbing() }
}

// The player may go on rubbing while this runs, so a press then isn't meant as a stroke.
pub action take_over_rubbing() {
  restart if running

  shade()
  await sleep(sweep_length)
}

pub fn shade() {
  if @game.phase() != :unshaded { return }
  @attempt.shade()
  motion.start(:sweep, sweep_length)
  sound.scribble(sweep_length)
}

pub fn undo() { rewind(max(@game.strokes.size - 1, 0)) }

pub fn redo() { redo_first(1) }

pub fn redo_all() { redo_first(@attempt.kept.size) }

// The strokes are all made at once, and only the last is seen to slide.
pub fn redo_first(count: Size) {
  if not @can_redo { return }
  before = copy @game
  met = @attempt.redo_first(count)
  if @game.page > before.page { show_tear(before) }
  if @game.strokes.size > before.strokes.size {
    show_last_stroke()
    save()
  } else if @attempt.next_to_redo() is some(blocked) {
    show_bump(blocked.move.heading)
  }

  report_snag(met)
}

pub fn switch_pressure(index: Size) {
  motion.stop()
  met = @attempt.switch_pressure(index)
  if met == :ended_elsewhere { show_last_stroke() }
  save()
  report_snag(met)
}

// Reaching the ring, or spending the allowance, is the bigger news.
fn report_snag(met: Snag?) {
  @snag = if @game.phase() == :drawing { met } else { none }
}

pub fn dismiss_snag() { @snag = none }

pub action restart() {
  skip if running

  if @attempt.is_blank() { return }
  is_sure = await dialog.confirm(
    "Restart this pad?",
    accept: "Start again",
    decline: "Keep my strokes",
    is_destructive: true,
  )
  if is_sure { start_again() }
}

fn start_again() {
  motion.stop()
  @attempt.start_again()
  save()
}

// Takes back strokes until only `count` are left, and keeps them.
pub fn rewind(count: Size) {
  // Saving a game that hasn't changed could only erase another tab's strokes.
  if count >= @game.strokes.size { return }
  motion.stop()
  @attempt.rewind(count)
  save()
}
