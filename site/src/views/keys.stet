import widgets/shortcuts { Command }

type Key = ring

// Every screen has this shortcut while the choir is playing, whatever has the focus.
const commands = [Command { id: Key.ring, label: "Ring your bell", keys: "space" }]

// A key that's held down counts once.
pub fn rings_bell(event: KeyEvent) -> Bool {
  var listener = shortcuts.Listener()
  listener.press(event, commands) == Key.ring and not event.repeat
}
