// The keyboard's commands.
import widgets/shortcuts { Command }
import ./advice
import ./dents { Pressure }
import ./grid { Direction }
import ./play

pub type Action =
  | push(Direction)
  | choose(Pressure)
  | undo
  | redo
  | redo_all
  | restart
  | hint
  | switch_pressure

// As a constant, this would stop the proof of app.stet's claim about restarting.
pub fn commands() -> List<Command<Action>> {
  [
    Command { id: :push(:up), label: "Stroke up", keys: "up" },
    Command { id: :push(:down), label: "Stroke down", keys: "down" },
    Command { id: :push(:left), label: "Stroke left", keys: "left" },
    Command { id: :push(:right), label: "Stroke right", keys: "right" },
    Command { id: :choose(:light), label: "Press lightly", keys: "l" },
    Command { id: :choose(:hard), label: "Press hard", keys: "h" },
    Command { id: :undo, label: "Undo", keys: "z" },
    Command { id: :undo, label: "Undo, as usual", keys: "mod+z" },
    Command { id: :redo, label: "Redo", keys: "y" },
    Command { id: :redo_all, label: "Redo all", keys: "a" },
    Command { id: :restart, label: "Restart the pad", keys: "r" },
    Command { id: :hint, label: "Hint", keys: "?" },
    Command { id: :switch_pressure, label: "Switch the focused stroke's pressure", keys: "p" },
  ]
}

var listener = shortcuts.Listener()

pub fn asks_to_switch(event: KeyEvent) -> Bool {
  @listener.press(event, commands()) == :switch_pressure and not event.repeat
}

pub fn press(event: KeyEvent) {
  chosen = @listener.press(event, commands()) else return

  // A key that's held down would otherwise spend the whole allowance.
  if event.repeat { return }
  match chosen {
    :push(heading) => play.push(heading)
    :choose(pressure) => play.choose_pressure(pressure)
    :undo => play.undo()
    :redo => play.redo()
    :redo_all => play.redo_all()
    :restart => play.restart()
    :hint => advice.ask()
    // A drawn stroke's box listens for this itself.
    :switch_pressure => {}
  }
}
