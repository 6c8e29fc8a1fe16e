// The allowance, as a box for each stroke: the drawn ones, then the kept ones, then blanks.
import ./attempt { KeptStroke }
import ./drawn_box { DrawnBox }
import ./play
import ./stroke_box { StrokeBox }

pub view Tally() {
  live left = play.game.strokes_left()
  live kept = play.attempt.kept

  <div class="tally">
    <h2>
      <strong>{@left}</strong>
      " of {play.game.pad.allowance} strokes left"
    </h2>
    <ol>
      for i, stroke in play.game.strokes key i {
        <li><DrawnBox index={i} stroke={stroke}/></li>
      }
      for i in 0..@left key i {
        if @kept.get(i) is some(stroke) {
          <li><KeptBox index={i} stroke={stroke}/></li>
        } else {
          <li class="blank" aria-hidden="true"></li>
        }
      }
    </ol>
    if @kept.size > @left { <p class="more">"+{@kept.size - @left} more"</p> }
  </div>
}

// `index` counts only the kept strokes.
view KeptBox(index: Int, stroke: KeptStroke) {
  <StrokeBox
    class="kept"
    effect="Redo as far as stroke {play.game.strokes.size + index + 1}"
    page={stroke.page}
    move={stroke.move}
    disabled={not play.can_redo}
    on.click={play.redo_first(index + 1)}
  />
}
