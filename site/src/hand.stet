// What a mouse, a finger or a pen does on the pad.
import ./game { Game, Move }
import ./grid { Direction }
import ./picture/layout { Point, center, point, whole_picture }
import ./play

// A shorter movement than this has no direction.
const least_reach = 24.0

// `game` is as it was when the press began.
data Press { id: Int, origin: Point, game: Game, is_swipe: Bool = false }

pub var pointer: Point? = none
var last_press: Press? = none

// A press is dropped if the game changes under it, so that letting go does nothing unforeseen.
live press: Press? = if @last_press?.game == play.game { @last_press } else { none }

// The stroke that a click, or letting go, would make.
pub live preview = if aim() is some(heading) {
  play.game.preview(Move { heading, pressure: play.pressure })
} else {
  none
}

// A swipe aims the way that it goes. Otherwise the aim is from the pencil to the pointer.
fn aim() -> Direction? {
  at = try @pointer
  if @press is some(press) and press.is_swipe { return direction_of(at - press.origin) }
  direction_of(at - center(play.game.maze(), play.game.pencil()))
}

fn direction_of(offset: Point) -> Direction? {
  if offset.length() < least_reach { return none }
  if offset.x.abs() > offset.y.abs() {
    if offset.x > 0.0 { :right } else { :left }
  } else {
    if offset.y > 0.0 { :down } else { :up }
  }
}

fn position(event: PointerEvent) -> Point {
  point(event.x, event.y) * (whole_picture.width / event.width)
}

fn is_second_finger(event: PointerEvent) -> Bool { @press is some(press) and press.id != event.id }

pub fn put_down(event: PointerEvent) {
  if event.button != 0 or is_second_finger(event) or play.take_over_rubbing.running { return }
  @pointer = position(event)
  @last_press = Press { id: event.id, origin: position(event), game: play.game }
  play.rub(position(event), position(event))
}

pub fn move(event: PointerEvent) {
  if is_second_finger(event) { return }
  at = position(event)
  if @press is not none { play.rub(@pointer else at, at) }
  @pointer = at
  if edit @last_press is some(held) and (at - held.origin).length() >= least_reach {
    held.is_swipe = true
  }
}

pub fn lift(event: PointerEvent) {
  if is_second_finger(event) { return }
  if @press is some(press) and aim() is some(heading) {
    match play.game.phase() {
      :drawing => play.push(heading)
      :page_solved if press.is_swipe => play.tear()
      else => {}
    }
  }

  withdraw(event)
}

pub fn withdraw(event: PointerEvent) {
  if is_second_finger(event) { return }
  @pointer = none
  @last_press = none
}
