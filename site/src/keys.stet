// The keyboard's shortcuts, which work during practice.
import widgets/shortcuts { Command }
import ./rules/troupe { troupe_size }
import ./session

pub type Shortcut = raise | lower | kick | choose | ask_coach | next_dancer

pub const commands: List<Command<Shortcut>> = [
  Command { id: Shortcut.raise, label: "Raise the hat", keys: "up" },
  Command { id: Shortcut.lower, label: "Lower the hat", keys: "down" },
  Command { id: Shortcut.kick, label: "Practice kick", keys: "k" },
  Command { id: Shortcut.choose, label: "Use this height for the show", keys: "s" },
  Command { id: Shortcut.ask_coach, label: "Ask the coach", keys: "c" },
  Command { id: Shortcut.next_dancer, label: "Next dancer", keys: "n" },
]

var listener = shortcuts.Listener()

pub fn press(event: KeyEvent) {
  if session.game.has_show_begun { return }
  shortcut = @listener.press(event, commands) else return

  // A key that's held down may go on moving the hat, but mustn't wear a dancer out.
  if event.repeat and shortcut is not :raise | :lower { return }
  match shortcut {
    :raise => session.move_hat(session.height + 1)
    :lower => session.move_hat(session.height - 1)
    :kick => session.kick()
    :choose => session.choose()
    :ask_coach => session.toggle_coach()
    :next_dancer => session.call_up((session.place + 1) % troupe_size)
  }
}
