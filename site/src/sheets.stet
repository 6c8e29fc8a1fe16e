// Every page of the pad in miniature, so that the player can plan ahead.
import browser
import ./hand
import ./picture/miniature { draw_miniature, shown_area }
import ./picture/pen { pen_for }
import ./play
import ./words

table Standing | label: Str {
  torn         | "torn off"
  top          | "on top"
  reached      | "gets dented"
  spared       | "out of reach"
}

fn standing_of(page: Int) -> Standing {
  below = page - play.game.page
  if below < 0 { return :torn }
  if below == 0 { return :top }
  if below <= play.pressure.sheets_dented { :reached } else { :spared }
}

pub view Sheets() {
  live count = play.game.pad.mazes.size

  <ol class="sheets" class.many={@count > 3} aria-label="The pages of this pad">
    for page in 0..@count key page { <Miniature page={page}/> }
  </ol>
}

view Miniature(page: Int) {
  var canvas: HTMLCanvasElement? = none
  var width = 0
  live standing = standing_of(page)

  fn attach(element: HTMLCanvasElement) {
    @canvas = element
    ResizeObserver(_ => @width = element.client_width).observe(element)
  }

  task paint {
    restart on play.game, hand.preview, @width

    if @canvas is some(canvas) and page < play.game.pad.mazes.size {
      draw_miniature(pen_for(canvas, shown_area) else return, play.game, page, hand.preview)
    }
  }

  <li class="sheet-{@standing.name}">
    <canvas aria-hidden="true" on.mount={attach(element)}></canvas>
    <p><strong>{words.day(page)}</strong> " " <small>{@standing.label}</small></p>
  </li>
}
