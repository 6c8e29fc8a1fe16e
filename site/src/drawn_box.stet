// A drawn stroke's box in the tally. A click goes back to that stroke, and a right click, a held
// finger or P switches it.
import browser
import ./dents { Stroke }
import ./game { move_of }
import ./keys
import ./play
import ./prompt
import ./stroke_box { StrokeBox }

const hold_length = 500ms

// tally.css lays them out.
const boxes_in_a_row = 7

// What a box was last worked with. A finger becomes a hold once it has stayed, and a pen counts as
// a mouse.
type Input = finger | hold | mouse_or_key

pub view DrawnBox(index: Int, stroke: Stroke) {
  var button: HTMLElement? = none
  var last_input = Input.mouse_or_key
  live other_pressure = stroke.pressure.other().name

  fn put_down(pointer: PointerEvent) {
    @last_input = if pointer.touch { :finger } else { :mouse_or_key }
    if pointer.touch { wait_for_hold() }
  }

  action wait_for_hold() {
    restart if running

    began_in = copy play.game
    await sleep(hold_length)
    @last_input = :hold
    prompt.take_focus()
    if play.press_still_counts(began_in) { play.switch_pressure(index) }
  }

  fn right_click(pointer: PointerEvent) {
    if @last_input == :mouse_or_key and not pointer.touch {
      switch_pressure()
    } else {
      // Some phones focus the box and ask for the menu during a hold, which has its own switch.
      prompt.take_focus()
    }
  }

  fn press_key(key: KeyEvent) {
    @last_input = :mouse_or_key
    if keys.asks_to_switch(key) { switch_pressure() }
  }

  action switch_pressure() {
    overlap if running

    box = @button else return
    had_focus = box.matches(":focus")
    play.switch_pressure(index)

    // A button that the switch brings up under the pad takes the focus, so this takes it back.
    await next_draw()
    if had_focus { box.focus(prevent_scroll: true) }
  }

  <StrokeBox
    class="drawn"
    effect="Take back from stroke {index + 1}"
    more_tip=". To switch it to {@other_pressure}, right-click it, hold a finger on it, or focus it and press P."
    // It's tall enough to hide the other row.
    data-tip-side={if index < boxes_in_a_row { "top" } else { "bottom" }}
    page={stroke.page}
    move={move_of(stroke)}
    on.mount={@button = element}
    on.click={play.rewind(index)}
    on.contextmenu.prevent={right_click(event)}
    on.keydown={press_key(event)}
    on.pointerdown={put_down(event)}
    on.pointerup={wait_for_hold.stop()}
    on.pointercancel={wait_for_hold.stop()}
    // A hold ends in no click.
    on.touchend={if @last_input == :hold { event.prevent_default() }}
  />
}
