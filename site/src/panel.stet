// The controls beside the pad.
import browser
import icons { Icon }
import ./advice
import ./attempt { KeptStroke }
import ./dents { Pressure, Stroke }
import ./game { Move, move_of }
import ./keys
import ./play
import ./prompt
import ./words

pub view Panel() {
  <div class="panel">
    <p class="note">{play.game.pad.note}</p>
    <Tally/>
    <div class="pressures" role="group" aria-label="Pressure">
      <PressureButton pressure={:light} label="Light" effect="dents 1 sheet"/>
      <PressureButton pressure={:hard} label="Hard" effect="dents 2 sheets"/>
    </div>
    <div class="tools">
      <button class="quiet" disabled={play.game.strokes.is_empty()} on.click={play.undo()}>
        <Icon name={icons.undo_2}/>
        "Undo"
      </button>
      <button class="quiet" disabled={not play.can_redo} on.click={play.redo()}>
        <Icon name={icons.redo_2}/>
        "Redo"
      </button>
      <button class="quiet" disabled={not play.can_redo} on.click={play.redo_all()}>
        <Icon name={icons.chevrons_right}/>
        "Redo all"
      </button>
      <button class="quiet" disabled={play.attempt.is_blank()} on.click={play.restart()}>
        <Icon name={icons.rotate_ccw}/>
        "Restart"
      </button>
      <button class="quiet" disabled={play.game.phase() == :finished} on.click={advice.ask()}>
        <Icon name={icons.lightbulb}/>
        "Hint"
      </button>
    </div>
    <p class="keys">
      <span><kbd>"L"</kbd> " light"</span>
      <span><kbd>"H"</kbd> " hard"</span>
      <span><kbd>"?"</kbd> " hint"</span>
      <span><kbd>"Z"</kbd> " undo"</span>
      <span><kbd>"Y"</kbd> " redo"</span>
      <span><kbd>"A"</kbd> " redo all"</span>
    </p>
  </div>
}

// A box for each stroke of the allowance: the drawn strokes, then the kept ones, then blanks.
view Tally() {
  live left = play.game.strokes_left()
  live kept = play.attempt.kept

  <div class="tally">
    <h2>
      <strong>{@left}</strong>
      " of {play.game.pad.allowance} strokes left"
    </h2>
    <ol>
      for i, stroke in play.game.strokes key i {
        <li><DrawnBox index={i} stroke={stroke}/></li>
      }
      for i in 0..@left key i {
        if @kept.get(i) is some(stroke) {
          <li><KeptBox index={i} stroke={stroke}/></li>
        } else {
          <li class="blank" aria-hidden="true"></li>
        }
      }
    </ol>
    if @kept.size > @left { <p class="more">"+{@kept.size - @left} more"</p> }
  </div>
}

const hold_length = 500ms

// panel.css lays them out.
const boxes_in_a_row = 7

// What a drawn stroke's box was last pressed with. A finger becomes a hold once it has stayed.
type Press = finger | hold | other

view DrawnBox(index: Int, stroke: Stroke) {
  var button: HTMLElement? = none
  var last_press = Press.other
  live other = stroke.pressure.other().name

  fn put_down(pointer: PointerEvent) {
    @last_press = if pointer.touch { :finger } else { :other }
    if pointer.touch { wait_for_hold() }
  }

  action wait_for_hold() {
    restart if running

    before = copy play.game
    await sleep(hold_length)
    @last_press = :hold
    prompt.take_focus()

    // As on the pad, a press is dropped if the game changes under it or a question covers it.
    if play.game == before and not play.restart.running { play.switch_pressure(index) }
  }

  fn right_click(pointer: PointerEvent) {
    if @last_press == :other and not pointer.touch {
      switch_pressure()
    } else {
      // Some phones focus the box and ask for the menu during a hold, which has its own switch.
      prompt.take_focus()
    }
  }

  fn press(key: KeyEvent) {
    @last_press = :other
    if keys.asks_to_switch(key) { switch_pressure() }
  }

  action switch_pressure() {
    overlap if running

    box = @button else return
    had_focus = box.matches(":focus")
    play.switch_pressure(index)

    // A button that the switch brings up under the pad takes the focus, so this takes it back.
    await next_draw()
    if had_focus { box.focus(prevent_scroll: true) }
  }

  <StrokeBox
    class="drawn"
    effect="Take back from stroke {index + 1}"
    more_tip=". To switch it to {@other}, right-click it, hold a finger on it, or focus it and press P."
    // It's tall enough to hide the other row.
    data-tip-side={if index < boxes_in_a_row { "top" } else { "bottom" }}
    page={stroke.page}
    move={move_of(stroke)}
    on.mount={@button = element}
    on.click={play.rewind(index)}
    on.contextmenu.prevent={right_click(event)}
    on.keydown={press(event)}
    on.pointerdown={put_down(event)}
    on.pointerup={wait_for_hold.stop()}
    on.pointercancel={wait_for_hold.stop()}
    // A hold ends in no click.
    on.touchend={if @last_press == :hold { event.prevent_default() }}
  />
}

// `index` counts only the kept strokes.
view KeptBox(index: Int, stroke: KeptStroke) {
  <StrokeBox
    class="kept"
    effect="Redo as far as stroke {play.game.strokes.size + index + 1}"
    page={stroke.page}
    move={stroke.move}
    disabled={not play.can_redo}
    on.click={play.redo_first(index + 1)}
  />
}

view StrokeBox(effect: Str, page: Int, move: Move, more_tip: Str = "", ...button) {
  live label = "{effect}: {words.move(move)} on {words.day(page)}"

  <button
    class="plain box {move.heading.name} {move.pressure.name}"
    aria-label={@label}
    data-tip="{@label}{more_tip}"
    // Only the keyboard leaves the focus on a box, where Enter and Space would act on it.
    on.mousedown.prevent={prompt.take_focus()}
    ...
  >
    <Icon name={icons.arrow_up}/>
    <small>{words.day(page).first_bytes(3)}</small>
  </button>
}

view PressureButton(pressure: Pressure, label: Str, effect: Str) {
  <button
    class="plain {pressure.name}"
    aria-label={label}
    aria-pressed={play.pressure == pressure}
    on.click={play.choose_pressure(pressure)}
  >
    <svg viewBox="0 0 80 16" aria-hidden="true"><path d="M5 10Q22 2 40 8T75 6"/></svg>
    <strong>{label}</strong>
    <small>{effect}</small>
  </button>
}
