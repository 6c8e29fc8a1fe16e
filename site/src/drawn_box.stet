// A drawn stroke's box in the tally. A click goes back to that stroke, and a right click, a held
// finger or P switches it.
import browser
import ./dents { Stroke }
import ./game { move_of }
import ./keys
import ./play
import ./prompt
import ./stroke_box { StrokeBox }

const hold_length = 500ms

// tally.css lays them out.
const boxes_in_a_row = 7

// What a drawn stroke's box was last pressed with. A finger becomes a hold once it has stayed.
type Press = finger | hold | other

pub view DrawnBox(index: Int, stroke: Stroke) {
  var button: HTMLElement? = none
  var last_press = Press.other
  live other = stroke.pressure.other().name

  fn put_down(pointer: PointerEvent) {
    @last_press = if pointer.touch { :finger } else { :other }
    if pointer.touch { wait_for_hold() }
  }

  action wait_for_hold() {
    restart if running

    before = copy play.game
    await sleep(hold_length)
    @last_press = :hold
    prompt.take_focus()

    // As on the pad, a press is dropped if the game changes under it or a question covers it.
    if play.game == before and not play.restart.running { play.switch_pressure(index) }
  }

  fn right_click(pointer: PointerEvent) {
    if @last_press == :other and not pointer.touch {
      switch_pressure()
    } else {
      // Some phones focus the box and ask for the menu during a hold, which has its own switch.
      prompt.take_focus()
    }
  }

  fn press(key: KeyEvent) {
    @last_press = :other
    if keys.asks_to_switch(key) { switch_pressure() }
  }

  action switch_pressure() {
    overlap if running

    box = @button else return
    had_focus = box.matches(":focus")
    play.switch_pressure(index)

    // A button that the switch brings up under the pad takes the focus, so this takes it back.
    await next_draw()
    if had_focus { box.focus(prevent_scroll: true) }
  }

  <StrokeBox
    class="drawn"
    effect="Take back from stroke {index + 1}"
    more_tip=". To switch it to {@other}, right-click it, hold a finger on it, or focus it and press P."
    // It's tall enough to hide the other row.
    data-tip-side={if index < boxes_in_a_row { "top" } else { "bottom" }}
    page={stroke.page}
    move={move_of(stroke)}
    on.mount={@button = element}
    on.click={play.rewind(index)}
    on.contextmenu.prevent={right_click(event)}
    on.keydown={press(event)}
    on.pointerdown={put_down(event)}
    on.pointerup={wait_for_hold.stop()}
    on.pointercancel={wait_for_hold.stop()}
    // A hold ends in no click.
    on.touchend={if @last_press == :hold { event.prevent_default() }}
  />
}
