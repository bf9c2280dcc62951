import widgets/shortcuts { KeyCaps }
import ./bell_button { BellButton }

// The bell of a tune or a run. It goes last in a `<main class="staged">`, and site/staged.css
// places it.
pub view Controls(label: Str, on.ring: F64) {
  <div class="controls">
    <BellButton label={label} is_main={true} on.ring={on.ring(value)}/>
    <small class="muted">
      <KeyCaps keys="space"/>" rings, and "<KeyCaps keys="escape"/>" stops."
    </small>
  </div>
}
