// The keyboard.
import widgets/shortcuts { Command, Listener }
import ./aiming

pub type Action = turn(Int) | add_power(Int) | cancel

pub const commands: List<Command<Action>> = [
  Command { id: :turn(-1), label: "Aim left", keys: "left" },
  Command { id: :turn(1), label: "Aim right", keys: "right" },
  Command { id: :add_power(1), label: "Hit harder", keys: "up" },
  Command { id: :add_power(-1), label: "Hit softer", keys: "down" },
  Command { id: :turn(-10), label: "Aim 10° left", keys: "shift+left" },
  Command { id: :turn(10), label: "Aim 10° right", keys: "shift+right" },
  Command { id: :add_power(10), label: "Hit 10% harder", keys: "shift+up" },
  Command { id: :add_power(-10), label: "Hit 10% softer", keys: "shift+down" },
  Command { id: :cancel, label: "Call off a drag", keys: "escape" },
]

var listener = Listener()

pub fn press(event: KeyEvent) {
  chosen = @listener.press(event, commands) else return
  match chosen {
    :turn(degrees) => aiming.turn(degrees)
    :add_power(points) => aiming.add_power(points)
    :cancel => return aiming.cancel()
  }

  // Space and Enter then putt, as they'd press any button.
  Window.focus("putt")
}
