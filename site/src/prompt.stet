// The line under the pad, which says what to do next, and the stamp on a finished pad.
import browser
import ./advice
import ./motion
import ./pads { pads }
import ./play
import ./words

var line: HTMLElement? = none

// Leaves Enter to do what the button says, or nothing if there's none.
pub fn take_focus() {
  shown = @line else return
  (shown.query_selector(".primary")?.as<HTMLElement>() else shown).focus(prevent_scroll: true)
}

pub view Prompt(on.browse) {
  <div class="prompt" tabindex="-1" on.mount={@line = element}>
    <p role="status">
      if advice.ask.running {
        "Thinking…"
      } else if advice.hint is some(hint) {
        {words.advice(play.game, hint)}
      } else if play.snag is some(snag) {
        {words.snag(snag)}
      } else {
        {words.prompt(play.game)}
      }
    </p>
    if advice.hint is some(:go_back(staying)) {
      <Next on.click={play.rewind(staying)}>
        "Take back {(play.game.strokes.size - staying).with_noun("stroke", "strokes")}"
      </Next>
    } else {
      <NextStep on.browse={on.browse()}/>
    }
  </div>
}

view NextStep(on.browse) {
  match play.game.phase() {
    :page_solved => <Next on.click={play.tear()}>"Tear it off"</Next>
    :unshaded => <Next on.click={play.shade()}>"Shade it"</Next>
    :out_of_strokes => <Next on.click={advice.ask()}>"How far back?"</Next>
    :finished => if pads.get(play.pad_index + 1) is some(next) {
      <Next on.click={play.open(next)}>"Next pad"</Next>
    } else {
      <Next on.click={on.browse()}>"See all pads"</Next>
    }
    :drawing => {}
  }
}

// The button takes the focus, so Enter carries a keyboard player from one page to the next.
// With `autofocus`, the page would scroll to it.
view Next(children: view(), ...button) {
  <button class="primary" on.mount={element.focus(prevent_scroll: true)} ...>children()</button>
}

pub view Stamp() {
  live is_perfect = play.game.strokes.size == play.game.pad.fewest

  if play.game.phase() == :finished and motion.current is none {
    <p class="stamp">
      if @is_perfect { "★ Perfect ★" } else { "Finished" }
    </p>
  }
}
