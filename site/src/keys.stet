// The keyboard's commands.
import widgets/shortcuts { Command }
import ./grid { Direction }
import ./play

pub type Action = push(Direction)

pub const commands: List<Command<Action>> = [
  Command { id: :push(:up), label: "Stroke up", keys: "up" },
  Command { id: :push(:down), label: "Stroke down", keys: "down" },
  Command { id: :push(:left), label: "Stroke left", keys: "left" },
  Command { id: :push(:right), label: "Stroke right", keys: "right" },
]

var listener = shortcuts.Listener()

pub fn press(event: KeyEvent) {
  chosen = @listener.press(event, commands) else return

  // A key that's held down would otherwise spend the whole allowance.
  if event.repeat { return }
  match chosen {
    :push(heading) => play.push(heading)
  }
}
