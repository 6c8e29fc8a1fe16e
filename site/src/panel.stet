// The controls beside the pad.
import icons { Icon }
import ./advice
import ./dents { Pressure }
import ./play
import ./tally { Tally }

pub view Panel() {
  <div class="panel">
    <p class="note">{play.game.pad.note}</p>
    <Tally/>
    <div class="pressures" role="group" aria-label="Pressure">
      <PressureButton pressure={:light} label="Light" effect="dents 1 sheet"/>
      <PressureButton pressure={:hard} label="Hard" effect="dents 2 sheets"/>
    </div>
    <div class="tools">
      <button class="quiet" disabled={play.game.strokes.is_empty()} on.click={play.undo()}>
        <Icon name={icons.undo_2}/>
        "Undo"
      </button>
      <button class="quiet" disabled={not play.can_redo} on.click={play.redo()}>
        <Icon name={icons.redo_2}/>
        "Redo"
      </button>
      <button class="quiet" disabled={not play.can_redo} on.click={play.redo_all()}>
        <Icon name={icons.chevrons_right}/>
        "Redo all"
      </button>
      <button class="quiet" disabled={play.attempt.is_blank()} on.click={play.restart()}>
        <Icon name={icons.rotate_ccw}/>
        "Restart"
      </button>
      <button class="quiet" disabled={play.game.phase() == :finished} on.click={advice.ask()}>
        <Icon name={icons.lightbulb}/>
        "Hint"
      </button>
    </div>
    <p class="keys">
      <span><kbd>"L"</kbd> " light"</span>
      <span><kbd>"H"</kbd> " hard"</span>
      <span><kbd>"?"</kbd> " hint"</span>
      <span><kbd>"Z"</kbd> " undo"</span>
      <span><kbd>"Y"</kbd> " redo"</span>
      <span><kbd>"A"</kbd> " redo all"</span>
    </p>
  </div>
}

view PressureButton(pressure: Pressure, label: Str, effect: Str) {
  <button
    class="plain {pressure.name}"
    aria-label={label}
    aria-pressed={play.pressure == pressure}
    on.click={play.choose_pressure(pressure)}
  >
    <svg viewBox="0 0 80 16" aria-hidden="true"><path d="M5 10Q22 2 40 8T75 6"/></svg>
    <strong>{label}</strong>
    <small>{effect}</small>
  </button>
}
