// What the player sees before and during a tune. None of it shows a note that's still to come.
import ../address
import ../rules/attempt { Attempt }
import ../rules/choir { Passage }
import ../rules/levels { Level }
import ../rules/melody { beats_per_phrase }
import ../rules/pitch
import ../rules/tune { Tune }
import ../saved
import ../sound/playback { playback }
import ./controls { Controls }
import ./lights { Lights }
import ./stage { Stage }
import ./words

pub view Concert(
  level: Level,
  attempt: Attempt,
  music: playback,
  was_stopped: Bool,
  is_next_go_practice: Bool,
  on.ring: F64,
) {
  live label = if music.is_playing { "Ring" } else { "Ring to begin" }

  <div class="concert" class.playing={music.is_playing}>
    <div class="conductor">
      <div aria-live="polite" aria-atomic="true">
        // A screen reader speaks only on a change, and two calls in a row may be the same.
        if level.has_calls and music.tune_beat is some(beat) {
          <span class="unseen">"{beat / beats_per_phrase + 1}. "</span>
        }
        <h2>
          if music.is_kept_waiting {
            "Waiting for your sound…"
          } else if music.beat is some(beat) {
            {announcement(level, attempt.passage.tune, beat)}
          } else if was_stopped {
            "The choir has stopped."
          } else {
            "Tonight you have the {pitch.name(attempt.passage.tune.bell)} bell."
          }
        </h2>
      </div>
      if music.beat is some(beat) {
        <Progress passage={attempt.passage} beat={beat}/>
      } else if was_stopped {
        <p class="muted">"They’ll take it from the top when you’re ready."</p>
      } else {
        <p class="muted">"{levels.summary(level)} Ring whenever the tune leads to your place."</p>
        if not level.has_calls {
          <p class="patterns">
            "Your notes come only from {words.any_of(levels.owing_patterns(level))}."
          </p>
        }
      }
      if is_next_go_practice and not music.is_playing { <PracticeNotice level={level}/> }
      if not music.is_playing { <TimingSwitch/> }
    </div>
    <Stage missing={attempt.passage.tune.bell} ringing={music.ringing}>
      if level.has_lights and music.passage is some(passage) {
        <Lights passage={passage} time={music.time} presses={attempt.presses}/>
      }
    </Stage>
  </div>
  <Controls label={@label} on.ring={on.ring(value)}/>
}

fn announcement(level: Level, tune: Tune, beat: Int) -> Text {
  if beat < 0 { return "Bells up…" }
  if beat >= tune.beat_count() { return "And that’s the tune." }
  at = beat / beats_per_phrase
  if level.has_calls { words.call(tune, at) } else { "Phrase {at + 1}" }
}

view PracticeNotice(level: Level) {
  <div class="next-go">
    <p>"This tune has had its one go for stars, so your next go is practice."</p>

    // Space has to press this button, and not begin the tune that it leads away from.
    <button on.click={address.go_to_new_tune(level)} on.keydown.space={event.stop_propagation()}>
      "A new tune"
    </button>
  </div>
}

// While this has the focus, Space works it and doesn't begin the tune.
view TimingSwitch() {
  var is_by_pointer = false

  fn choose(is_relaxed: Bool) {
    saved.set_timing(if is_relaxed { :relaxed } else { :strict })

    // Otherwise the Space that's meant to begin the tune would undo a click.
    if @is_by_pointer { Window.focus("bell") }
  }

  <label class="timing">
    <input
      type="checkbox"
      role="switch"
      checked={saved.timing == :relaxed}
      on.keydown={event.stop_propagation()}
      on.click={@is_by_pointer = event.click_count > 0}
      on.change={choose(checked)}
    />
    "Relaxed timing"
  </label>
}

// A numbered bead for each phrase. The one that's playing opens out to show its beats.
pub view Progress(passage: Passage, beat: Int) {
  current = beat.floor_div(beats_per_phrase)

  <ol class="progress" aria-label="Phrases">
    for order, at in passage.phrases key order {
      <li class.done={order < current} aria-current={if order == current { "step" }}>
        <span>"{at + 1}"</span>
        if order == current {
          for pulse in 0..beats_per_phrase { <i class.lit={pulse <= beat % beats_per_phrase}></i> }
        }
      </li>
    }
  </ol>
}
