import icons { Icon }
import widgets/tooltips
import ./board { Board }
import ./keys
import ./pads { pads }
import ./panel { Panel }
import ./play
import ./prompt { Prompt, Stamp }
import ./sheets { Sheets }
import ./shelf { Shelf }

view Page() {
  var shows_shelf = false

  <main class="dark" on.keydown={keys.press(event)}>
    <header>
      <h1>"Dents " <span>"from yesterday's page"</span></h1>
      <nav>
        <button class="quiet" aria-haspopup="dialog" on.click={@shows_shelf = true}>
          <Icon name={icons.layout_grid}/>
          "Pad {play.pad_index + 1} of {pads.size}"
        </button>
      </nav>
    </header>
    <div class="desk">
      <Board/>
      <Stamp/>
      <Prompt on.browse={@shows_shelf = true}/>
    </div>
    <Panel/>
    <Sheets/>
    if @shows_shelf { <Shelf on.close={@shows_shelf = false}/> }
    <tooltips.Tooltips/>
  </main>
}
