// What a mouse, a finger or a pen does on the pad.
import browser
import ./game { Game, Move }
import ./grid { Direction }
import ./picture/layout { Point, badge_distance, badge_radius, center, point, whole_picture }
import ./play

// A shorter movement than this is a click.
const shortest_swipe = 24.0

// `game` is as it was when the press began.
data Press {
  id: Int,
  origin: Point,
  game: Game,
  is_swipe: Bool = false,
  is_called_off: Bool = false,
}

pub var pointer: Point? = none
var last_press: Press? = none

live press: Press? = if @last_press is some(held) and play.press_still_counts(held.game) {
  @last_press
} else {
  none
}

// The stroke that a click, or letting go, would make.
pub live preview = if aim() is some(heading) {
  play.game.preview(Move { heading, pressure: play.pressure })
} else {
  none
}

// A swipe aims the way that it goes. Otherwise the aim is from the pencil to the pointer.
fn aim() -> Direction? {
  at = try @pointer
  if @press is some(press) and press.is_called_off { return none }
  if @press is some(press) and press.is_swipe {
    return direction_of(at - press.origin, shortest_swipe)
  }

  // Aiming begins a little short of the badges, so that all of each one can be clicked.
  maze = play.game.maze()
  direction_of(at - center(maze, play.game.pencil()), badge_distance(maze) - badge_radius - 2.0)
}

fn direction_of(offset: Point, least_reach: F64) -> Direction? {
  if offset.length() < least_reach { return none }
  if offset.x.abs() > offset.y.abs() {
    if offset.x > 0.0 { :right } else { :left }
  } else {
    if offset.y > 0.0 { :down } else { :up }
  }
}

fn position(event: PointerEvent) -> Point {
  point(event.x, event.y) * (whole_picture.width / event.width)
}

fn is_second_finger(event: PointerEvent) -> Bool { @press is some(press) and press.id != event.id }

pub fn put_down(event: PointerEvent) {
  if event.button != 0 or is_second_finger(event) or play.take_over_rubbing.running { return }
  @pointer = position(event)
  @last_press = Press { id: event.id, origin: position(event), game: play.game }
  play.rub(position(event), position(event))
}

// A second finger calls off the swipe or the tap, though not the rubbing. The browser's count is
// used because it includes a finger whose own press was ignored or dropped.
pub fn count_fingers(touch: EventHandle) {
  fingers = browser.event_of(touch)?.as<TouchEvent>()?.target_touches else return
  if fingers.size > 1 and edit @last_press is some(held) { held.is_called_off = true }
}

pub fn move(event: PointerEvent) {
  if is_second_finger(event) { return }
  at = position(event)
  if @press is not none { play.rub(@pointer else at, at) }
  @pointer = at
  if edit @last_press is some(held) and (at - held.origin).length() >= shortest_swipe {
    held.is_swipe = true
  }
}

pub fn lift(event: PointerEvent) {
  if is_second_finger(event) { return }
  if @press is some(press) and aim() is some(heading) {
    match play.game.phase() {
      :drawing => play.push(heading)
      :page_solved if press.is_swipe => play.tear()
      else => {}
    }
  }

  withdraw(event)
}

// The pointer aims at nothing until it next moves, unless it's in the middle of a press.
pub fn stop_aiming() {
  if @press is none { @pointer = none }
}

pub fn withdraw(event: PointerEvent) {
  if is_second_finger(event) { return }
  @pointer = none
  @last_press = none
}
