// The list of pads, with how well each has gone.
import icons { Icon }
import widgets/dialog
import ./game { Pad }
import ./pads { pads }
import ./play

pub view Shelf(on.close) {
  live finished = pads.count(pad => play.progress.best.has(pad.title))
  live stars = pads.count(pad => play.progress.has_star(pad))

  <dialog.Dialog class="light" aria-label="Pads" on.close={on.close()}>
    <header>
      <hgroup>
        <h2>"Pads"</h2>
        <p>"{@finished} of {pads.size} finished, {@stars} in the fewest strokes"</p>
      </hgroup>
      <button class="ghost icon" aria-label="Close" on.click={on.close()}>
        <Icon name={icons.x}/>
      </button>
    </header>
    <ol class="shelf">
      for i, pad in pads key pad.title {
        <li>
          <Cover
            number={i + 1}
            pad={pad}
            on.open={
              play.open(pad)
              on.close()
            }
          />
        </li>
      }
    </ol>
  </dialog.Dialog>
}

view Cover(number: Int, pad: Pad, on.open) {
  live is_open = pad.title == play.game.pad.title

  <button class="plain cover" aria-current={@is_open} autofocus={@is_open} on.click={on.open()}>
    <span class="tape">"No. {number}"</span>
    <strong>{pad.title}</strong>
    <small>"{pad.mazes.size} pages, {pad.allowance} strokes"</small>
    if play.progress.has_star(pad) {
      <span class="score star">"★ Perfect in {pad.fewest}"</span>
    } else if play.progress.best.get(pad.title) is some(best) {
      <span class="score">"Finished in {best}"</span>
    }
  </button>
}
