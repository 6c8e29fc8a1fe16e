import widgets/tooltips
import ./sheets { Sheets }
import ./panel { Panel }
import ./board { Board }
import ./keys
import ./play
import ./words

view Page() {
  <main class="dark" on.keydown={keys.press(event)}>
    <header>
      <h1>"Dents " <span>"from yesterday's page"</span></h1>
    </header>
    <div class="desk">
      <Board/>
      <Prompt/>
    </div>
    <Panel/>
    <Sheets/>
    <tooltips.Tooltips/>
  </main>
}

view Prompt() {
  live next_step: Text? = match play.game.phase() {
    :page_solved => "Tear it off"
    :unshaded => "Shade it"
    else => none
  }

  <div class="prompt">
    <p role="status">{words.prompt(play.game)}</p>
    if @next_step is some(label) {
      <button class="primary" autofocus on.click={play.go_on()}>{label}</button>
    }
  </div>
}
