// What the player sees before and during a tune. None of it shows a note that's still to come.
import ../address
import ../rules/levels { Level }
import ../rules/pitch { Pitch }
import ../saved
import ./conductor { Conductor }
import ./controls { Controls }
import ./lights { Lights }
import ./performance { performance }
import ./stage { Stage }
import ./words

pub view Concert(level: Level, bell: Pitch, recital: performance, is_next_go_practice: Bool) {
  live label = if recital.music.is_playing { "Ring" } else { "Ring to begin" }
  live prompt: Text = if recital.was_stopped {
    "The choir has stopped."
  } else {
    "Tonight you have the {pitch.name(bell)} bell."
  }

  <div class="concert" class.playing={recital.music.is_playing}>
    <Conductor level={level} music={recital.music} prompt={@prompt}>
      if recital.was_stopped {
        <p class="muted">"They’ll take it from the top when you’re ready."</p>
      } else {
        <p class="muted">"{levels.summary(level)} Ring whenever the tune leads to your place."</p>
        if not level.has_calls {
          <p class="patterns">
            "Your notes come only from {words.any_of(levels.owing_patterns(level))}."
          </p>
        }
      }
      if is_next_go_practice { <PracticeNotice level={level}/> }
      <TimingSwitch/>
    </Conductor>
    <Stage missing={bell} ringing={recital.music.ringing}>
      if level.has_lights and recital.under_way is some(attempt) {
        <Lights passage={attempt.passage} time={recital.music.time} presses={attempt.presses}/>
      }
    </Stage>
  </div>
  <Controls label={@label} on.ring={recital.ring(value)}/>
}

view PracticeNotice(level: Level) {
  <div class="next-go">
    <p>"This tune has had its one go for stars, so your next go is practice."</p>

    // Space has to press this button, and not begin the tune that it leads away from.
    <button on.click={address.go_to_new_tune(level)} on.keydown.space={event.stop_propagation()}>
      "A new tune"
    </button>
  </div>
}

// While this has the focus, Space works it and doesn't begin the tune.
view TimingSwitch() {
  var is_by_pointer = false

  fn choose(is_relaxed: Bool) {
    saved.set_timing(if is_relaxed { :relaxed } else { :strict })

    // Otherwise the Space that's meant to begin the tune would undo a click.
    if @is_by_pointer { Window.focus("bell") }
  }

  <label class="timing">
    <input
      type="checkbox"
      role="switch"
      checked={saved.timing == :relaxed}
      on.keydown={event.stop_propagation()}
      on.click={@is_by_pointer = event.click_count > 0}
      on.change={choose(checked)}
    />
    "Relaxed timing"
  </label>
}
