// What the player sees before and during a tune. None of it shows a note that's still to come.
import ../address
import ../rules/attempt { Attempt }
import ../rules/levels { Level }
import ../rules/pitch
import ../saved
import ../sound/playback { playback }
import ./conductor { Conductor }
import ./controls { Controls }
import ./lights { Lights }
import ./stage { Stage }
import ./words

pub view Concert(
  level: Level,
  attempt: Attempt,
  music: playback,
  was_stopped: Bool,
  is_next_go_practice: Bool,
  on.ring: F64,
) {
  live label = if music.is_playing { "Ring" } else { "Ring to begin" }
  live prompt: Text = if was_stopped {
    "The choir has stopped."
  } else {
    "Tonight you have the {pitch.name(attempt.passage.tune.bell)} bell."
  }

  <div class="concert" class.playing={music.is_playing}>
    <Conductor level={level} music={music} prompt={@prompt}>
      if was_stopped {
        <p class="muted">"They’ll take it from the top when you’re ready."</p>
      } else {
        <p class="muted">"{levels.summary(level)} Ring whenever the tune leads to your place."</p>
        if not level.has_calls {
          <p class="patterns">
            "Your notes come only from {words.any_of(levels.owing_patterns(level))}."
          </p>
        }
      }
      if is_next_go_practice { <PracticeNotice level={level}/> }
      <TimingSwitch/>
    </Conductor>
    <Stage missing={attempt.passage.tune.bell} ringing={music.ringing}>
      if level.has_lights and music.passage is some(passage) {
        <Lights passage={passage} time={music.time} presses={attempt.presses}/>
      }
    </Stage>
  </div>
  <Controls label={@label} on.ring={on.ring(value)}/>
}

view PracticeNotice(level: Level) {
  <div class="next-go">
    <p>"This tune has had its one go for stars, so your next go is practice."</p>

    // Space has to press this button, and not begin the tune that it leads away from.
    <button on.click={address.go_to_new_tune(level)} on.keydown.space={event.stop_propagation()}>
      "A new tune"
    </button>
  </div>
}

// While this has the focus, Space works it and doesn't begin the tune.
view TimingSwitch() {
  var is_by_pointer = false

  fn choose(is_relaxed: Bool) {
    saved.set_timing(if is_relaxed { :relaxed } else { :strict })

    // Otherwise the Space that's meant to begin the tune would undo a click.
    if @is_by_pointer { Window.focus("bell") }
  }

  <label class="timing">
    <input
      type="checkbox"
      role="switch"
      checked={saved.timing == :relaxed}
      on.keydown={event.stop_propagation()}
      on.click={@is_by_pointer = event.click_count > 0}
      on.change={choose(checked)}
    />
    "Relaxed timing"
  </label>
}
