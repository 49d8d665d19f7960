import widgets/shortcuts { Command }
import ./helm
import ./session

pub type Shortcut = pause | next_ship | new_route | set_sail | cancel | bank | help

pub const commands: List<Command<Shortcut>> = [
  Command { id: :pause, label: "Pause or carry on", keys: "p" },
  Command { id: :next_ship, label: "Select the next ship", keys: "n" },
  Command { id: :new_route, label: "Plot a new route", keys: "r" },
  Command { id: :set_sail, label: "Set sail, or save orders", keys: "s" },
  Command { id: :cancel, label: "Stop plotting", keys: "escape" },
  Command { id: :bank, label: "Bank the takings", keys: "b" },
  Command { id: :help, label: "How to play", keys: "?" },
]

var listener = shortcuts.Listener()

pub fn press(event: KeyEvent) {
  shortcut = @listener.press(event, commands) else return
  match shortcut {
    :pause => session.toggle_pause()
    :next_ship => helm.select_ship((helm.ship + 1) % session.game.ships.size)
    :new_route => helm.plot([])
    :set_sail => helm.confirm()
    :cancel => helm.cancel()
    :bank => session.give(:bank(helm.ship))
    :help => session.show_help(true)
  }
}
