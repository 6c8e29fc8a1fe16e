// The keyboard's commands.
import widgets/shortcuts { Command }
import ./advice
import ./dents { Pressure }
import ./grid { Direction }
import ./play

// What a key does to the game, wherever the focus is.
pub type Action = push(Direction) | choose(Pressure) | undo | redo | redo_all | restart | hint

// The page answers the first kind, and a drawn stroke's box answers the second.
pub type Meaning = anywhere(Action) | switch_focused_box

// As a constant, this would stop the proof of app.stet's claim about restarting.
pub fn commands() -> List<Command<Meaning>> {
  [
    Command { id: :anywhere(:push(:up)), label: "Stroke up", keys: "up" },
    Command { id: :anywhere(:push(:down)), label: "Stroke down", keys: "down" },
    Command { id: :anywhere(:push(:left)), label: "Stroke left", keys: "left" },
    Command { id: :anywhere(:push(:right)), label: "Stroke right", keys: "right" },
    Command { id: :anywhere(:choose(:light)), label: "Press lightly", keys: "l" },
    Command { id: :anywhere(:choose(:hard)), label: "Press hard", keys: "h" },
    Command { id: :anywhere(:undo), label: "Undo", keys: "z" },
    Command { id: :anywhere(:undo), label: "Undo, as usual", keys: "mod+z" },
    Command { id: :anywhere(:redo), label: "Redo", keys: "y" },
    Command { id: :anywhere(:redo_all), label: "Redo all", keys: "a" },
    Command { id: :anywhere(:restart), label: "Restart the pad", keys: "r" },
    Command { id: :anywhere(:hint), label: "Hint", keys: "?" },
    Command { id: :switch_focused_box, label: "Switch the focused stroke's pressure", keys: "p" },
  ]
}

var listener = shortcuts.Listener()

fn meaning_of(event: KeyEvent) -> Meaning? {
  meaning = @listener.press(event, commands())

  // A key that's held down would otherwise spend the whole allowance.
  if event.repeat { none } else { meaning }
}

pub fn asks_to_switch(event: KeyEvent) -> Bool { meaning_of(event) == :switch_focused_box }

pub fn press(event: KeyEvent) {
  some(:anywhere(chosen)) = meaning_of(event) else return
  match chosen {
    :push(heading) => play.push(heading)
    :choose(pressure) => play.choose_pressure(pressure)
    :undo => play.undo()
    :redo => play.redo()
    :redo_all => play.redo_all()
    :restart => play.restart()
    :hint => advice.ask()
  }
}
