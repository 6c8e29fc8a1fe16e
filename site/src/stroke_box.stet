// What the tally's drawn and kept boxes have in common.
import icons { Icon }
import ./game { Move }
import ./prompt
import ./words

pub view StrokeBox(effect: Str, page: Int, move: Move, more_tip: Str = "", ...button) {
  live label = "{effect}: {words.move(move)} on {words.day(page)}"

  <button
    class="plain box {move.heading.name} {move.pressure.name}"
    aria-label={@label}
    data-tip="{@label}{more_tip}"
    // Only the keyboard leaves the focus on a box, where Enter and Space would act on it.
    on.mousedown.prevent={prompt.take_focus()}
    ...
  >
    <Icon name={icons.arrow_up}/>
    <small>{words.day(page).first_bytes(3)}</small>
  </button>
}
