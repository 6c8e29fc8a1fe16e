// The line under the pad, which says what to do next, and the stamp on a finished pad.
import ./motion
import ./pads { pads }
import ./play
import ./words

// The button takes the focus, so Enter carries a keyboard player from one page to the next.
pub view Prompt(on.browse) {
  <div class="prompt">
    <p role="status">{words.prompt(play.game)}</p>
    match play.game.phase() {
      :page_solved => <Next on.click={play.tear()}>"Tear it off"</Next>
      :unshaded => <Next on.click={play.shade()}>"Shade it"</Next>
      :out_of_strokes => <Next on.click={play.rewind(0)}>"Start over"</Next>
      :finished => if pads.get(play.pad_index + 1) is some(next) {
        <Next on.click={play.open(next)}>"Next pad"</Next>
      } else {
        <Next on.click={on.browse()}>"See all pads"</Next>
      }
      :drawing => {}
    }
  </div>
}

view Next(children: view(), ...button) {<button class="primary" autofocus ...>children()</button>}

pub view Stamp() {
  live is_perfect = play.game.strokes.size == play.game.pad.fewest

  if play.game.phase() == :finished and motion.current is none {
    <p class="stamp">
      if @is_perfect { "★ Perfect ★" } else { "Finished" }
    </p>
  }
}
