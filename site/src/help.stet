// The rules and the keys, for the player.
import icons { Icon }
import widgets/dialog
import widgets/shortcuts
import ./keys

pub view Help(on.close) {
  <dialog.Dialog class="light" aria-label="How to play" on.close={on.close()}>
    <header>
      <hgroup>
        <h2>"How to play"</h2>
        <p>"Reach the red ring on every page. The whole pad shares one allowance of strokes."</p>
      </hgroup>
      <button class="ghost icon" aria-label="Close" on.click={on.close()}>
        <Icon name={icons.x}/>
      </button>
    </header>
    <div class="figures">
      <Figure shallow="M12 60H75V14" line="M12 60H75V14">
        "The pencil follows a groove round corners."
      </Figure>
      <Figure shallow="M12 30H108" deep="M60 12V68" line="M12 30H60V68">
        "Where grooves cross, it takes the deeper one."
      </Figure>
      <Figure shallow="M12 40H108M60 12V68" line="M12 40H108">
        "If they tie, it goes straight on."
      </Figure>
    </div>
    <ul>
      <li>"A stroke slides until it meets a wall, the ring, or itself."</li>
      <li>
        "A " <b>"light"</b> " stroke dents the next sheet 1 deep. A " <b>"hard"</b>
        " one dents it 2 deep, and the sheet after that 1 deep. Dents add up."
      </li>
      <li>
        "A groove shows one › for each unit of depth. The pencil can follow it either way, but if "
        "it could turn left or right at the same depth, it goes the way that they point."
      </li>
      <li>"Undo takes a stroke's dents off every page, and puts torn sheets back."</li>
      <li>
        "A stroke that you take back is " <b>"kept"</b> ", as a dashed oval in the tally. It dents "
        "nothing and costs nothing until " <b>"Redo"</b> " pushes it again, through today's dents."
      </li>
      <li>
        "Go back, change a stroke, and press " <b>"Redo all"</b> ". It stops at a wall, or when a "
        "stroke ends somewhere new. Click a kept stroke to go no further than that one."
      </li>
      <li>
        "Drawing the same way as the day's next kept stroke replaces just that one. Going another "
        "way, or reaching the ring, drops the rest of that day's. Other days' are left alone."
      </li>
      <li>
        "To " <b>"switch"</b> " a drawn stroke between light and hard, right-click its box in the "
        "tally, hold a finger on it, or press P while it has the focus. If the new dents send a "
        "later stroke somewhere else, you carry on from there, and the rest are kept."
      </li>
    </ul>
    <details>
      <summary>"Keys"</summary>
      <shortcuts.Sheet commands={keys.commands()}/>
    </details>
  </dialog.Dialog>
}

// Each of `shallow`, `deep` and `line` is an SVG path.
view Figure(shallow: Literal, deep: Literal = "", line: Literal, children: view()) {
  <figure>
    <svg viewBox="0 0 120 80" aria-hidden="true">
      <path class="shallow" d={shallow}/>
      <path class="deep" d={deep}/>
      <path class="line" d={line} pathLength="1"/>
    </svg>
    <figcaption>children()</figcaption>
  </figure>
}
