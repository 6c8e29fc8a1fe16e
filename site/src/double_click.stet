// A click or a tap that closes a dialog uncovers the page, where a second one isn't meant to land.
import browser
import ./picture/layout { Point, point }

const longest_gap = 500ms
const farthest_slip = 30.0

data Click { dialog: HTMLDialogElement, spot: Point }

// The last click, if it was just now and on a dialog or its backdrop. It closed one that has gone.
var dialog_click: Click? = none
var is_ignoring_press = false

fn spot_of(event: MouseEvent) -> Point { point(event.client_x, event.client_y) }

fn follows_closing(press: MouseEvent) -> Bool {
  first = @dialog_click else return false
  not first.dialog.is_connected and (spot_of(press) - first.spot).length() <= farthest_slip
}

// The listeners capture, so they come before every handler on the page.
pub fn ignore_after_closing(page: HTMLElement) {
  page.on_pointerdown(event => put_down(event), capture: true)
  page.on_pointerup(event => lift(event, page), capture: true)
  page.on_click(event => click(event), capture: true)
  page.on_keydown(_ => press_key(), capture: true)
}

fn put_down(event: MouseEvent) {
  @is_ignoring_press = event.button == 0 and follows_closing(event)
  if @is_ignoring_press {
    event.stop_propagation()

    // The press would also move the focus, and select a word.
    event.prevent_default()
  } else {
    @dialog_click = none
  }
}

fn lift(event: MouseEvent, page: HTMLElement) {
  if @is_ignoring_press { return }
  dialog = page.query_selector("dialog") else return
  remember(Click { dialog, spot: spot_of(event) })
}

action remember(latest: Click) {
  restart if running

  @dialog_click = latest
  await sleep(longest_gap)
  @dialog_click = none
}

// A click whose `detail` is 0 was made by a key.
fn click(event: MouseEvent) {
  if @is_ignoring_press and event.detail > 0 { event.stop_propagation() }
  @is_ignoring_press = false
}

// If the dialog outlasted its click, it may be this key that closes it.
fn press_key() {
  if @dialog_click is some(last) and last.dialog.is_connected { @dialog_click = none }
}
