// The canvas that shows the pad.
import browser
import ./advice
import ./motion
import ./hand
import ./picture/layout { whole_picture }
import ./picture/pen { pen_for }
import ./picture/scene { Scene, draw_scene, draw_top_sheet }
import ./picture/textures { Textures }
import ./play
import ./prompt
import ./words

live scene = Scene {
  game: play.game,
  pressure: play.pressure,
  preview: if hand.preview is none { advice.preview } else { hand.preview },
  motion: motion.current,
  rubbing: play.rubbing,
  // The pencil follows the pointer only while shading, so other moves need no repaint.
  pointer: if play.game.needs_shading { hand.pointer } else { none },
}

pub view Board() {
  var canvas: HTMLCanvasElement? = none
  var textures: Textures? = none
  var width = 0

  fn attach(element: HTMLCanvasElement) {
    @canvas = element
    @textures = Textures()
    ResizeObserver(_ => @width = element.client_width).observe(element)
  }

  fn paint_torn(element: HTMLCanvasElement, torn: Scene) {
    if @textures is some(textures) {
      draw_top_sheet(pen_for(element, whole_picture) else return, textures, torn)
    }
  }

  task paint {
    restart on @scene, @width

    if @canvas is some(canvas) and @textures is some(textures) {
      draw_scene(pen_for(canvas, whole_picture) else return, textures, @scene)
    }
  }

  <canvas
    id="board"
    role="img"
    aria-label={words.description(play.game)}
    on.mount={attach(element)}
    on.mousedown.prevent={prompt.take_focus()}
    on.pointerdown={hand.put_down(event)}
    on.touchstart={hand.count_fingers(event.handle)}
    on.pointermove={hand.move(event)}
    on.pointerup={hand.lift(event)}
    on.pointercancel={hand.withdraw(event)}
    on.pointerleave={hand.withdraw(event)}
  ></canvas>
  if motion.torn is some(game) {
    <canvas
      class="torn"
      key={game.page}
      aria-hidden="true"
      on.mount={paint_torn(element, Scene { game })}
    ></canvas>
  }
}
