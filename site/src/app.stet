import browser
import icons { Icon }
import widgets/dialog
import widgets/tooltips
import ./help { Help }
import ./sound
import ./attempt { Attempt }
import ./board { Board }
import ./double_click
import ./game { Game }
import ./keys
import ./pads { pads }
import ./panel { Panel }
import ./play
import ./progress { Progress }
import ./prompt { Prompt, Stamp }
import ./sheets { Sheets }
import ./shelf { Shelf }
import ./solver
import ./drawn_box

// These functions of `play` save what they do, so no handler may draw or undo in any other way.
// `resume` only loads a game, and `hint` searches a copy.
claim never uses Game.draw except [
  play.push,
  play.redo_first,
  play.switch_pressure,
  Progress.resume,
]

claim never uses Game.undo except [play.rewind, play.start_again, play.switch_pressure, solver.hint]

// Nor may one swap the game for a new one, which would take its strokes back unsaved.
claim never uses Game.new except [Progress.resume]
claim never uses Attempt.new except [Progress.resume]

// Several strokes go at once only if the player agrees to start again, or by a box in the tally or
// a hint's button, which say how far they go.
claim before play.start_again() { dialog.confirm returned true }
claim never uses Attempt.start_again except [play.start_again]
claim never uses play.rewind except [play.undo, drawn_box.DrawnBox, prompt.Prompt]

// A switch may take strokes back too, so only a drawn stroke's box makes one.
claim never uses play.switch_pressure except [drawn_box.DrawnBox]

// Nothing else can write over the player's progress.
claim never uses Storage.set except [play.save, play.open, sound.toggle]

with sound.Sounds = sound.BrowserSounds {}

view Page() {
  var shows_shelf = false
  var shows_help = false

  <main
    class="dark"
    on.mount={double_click.ignore_after_closing(element)}
    on.keydown={keys.press(event)}
  >
    <header>
      <h1>"Dents " <span>"from yesterday's page"</span></h1>
      <nav>
        <button class="quiet" aria-haspopup="dialog" on.click={@shows_shelf = true}>
          <Icon name={icons.layout_grid}/>
          "Pad {play.pad_index + 1} of {pads.size}"
        </button>
        <button
          class="quiet icon"
          aria-label="Sound"
          data-tip="Sound"
          aria-pressed={sound.is_on}
          on.click={sound.toggle()}
        >
          <Icon name={if sound.is_on { icons.volume_2 } else { icons.volume_x }}/>
        </button>
        <button
          class="quiet icon"
          aria-label="How to play"
          data-tip="How to play"
          on.click={@shows_help = true}
        >
          <Icon name={icons.circle_question_mark}/>
        </button>
      </nav>
    </header>
    <div class="desk">
      <div class="pad">
        <Board/>
        <Stamp/>
      </div>
      <Prompt on.browse={@shows_shelf = true}/>
    </div>
    <Panel/>
    <Sheets/>
    if @shows_shelf { <Shelf on.close={@shows_shelf = false}/> }
    if @shows_help { <Help on.close={@shows_help = false}/> }
    <div class="light question"><dialog.ConfirmDialog/></div>
    <tooltips.Tooltips popup_class="tip"/>
  </main>
}
