import widgets/shortcuts { Command }

pub type Key = ring | stop

// Every screen has these shortcuts while the choir is playing, whatever has the focus.
const commands = [
  Command { id: Key.ring, label: "Ring your bell", keys: "space" },
  Command { id: Key.stop, label: "Stop the choir", keys: "escape" },
]

// A key that's held down counts once.
pub fn pressed(event: KeyEvent) -> Key? {
  var listener = shortcuts.Listener()
  command = listener.press(event, commands)
  if event.repeat { none } else { command }
}
