import icons { Icon }
import ../sound/speaker { Speaker }

// This rings as it goes down, since a click comes too late to keep time by. `on.ring` is given the
// time of the press, by the page's clock.
pub view BellButton(label: Str, on.ring: F64, is_main: Bool = false) {
  fn press_key(event: KeyEvent) {
    if event.key is not " " | "Enter" { return }
    event.prevent_default()
    event.stop_propagation()
    if not event.repeat { on.ring(event.time_stamp) }
  }

  fn click(event: PointerEvent) {
    // A phone allows sound only once the finger has lifted.
    Speaker.wake()

    // A screen reader or a switch may send a click with no pointer or key before it.
    if event.click_count == 0 { on.ring(event.time_stamp) }
  }

  <button
    id="bell"
    class.primary={is_main}
    autofocus={is_main}
    on.pointerdown={if event.button == 0 { on.ring(event.time_stamp) }}
    on.keydown={press_key(event)}
    on.click={click(event)}
  >
    <Icon name={icons.bell_ring}/>
    {label}
  </button>
}
