// The conductor of a tune or a run, who calls each phrase and keeps count of the beats.
import ../rules/choir { Passage }
import ../rules/levels { Level }
import ../rules/melody { beats_per_phrase }
import ../sound/playback { playback }
import ./words

// While the choir waits, the conductor says `prompt`, and the children are drawn below it. Only a
// drill has a `result` above that, and a `remark` that's spoken along with it.
pub view Conductor(
  level: Level,
  music: playback,
  prompt: Str,
  children: view(),
  result: Str? = none,
  remark: Str? = none,
) {
  <div class="conductor">
    if result is some(text) { <p role="status">{text}</p> }
    <div aria-live="polite" aria-atomic="true">
      if remark is some(text) { <p class="stopped muted">{text}</p> }

      // A screen reader speaks only on a change, and two of a tune's calls in a row may be the
      // same.
      if level.has_calls and music.passage?.kind == :whole and music.tune_beat is some(beat) {
        <span class="unseen">"{beat / beats_per_phrase + 1}. "</span>
      }
      <h2 class="headline">
        if music.is_kept_waiting {
          "Waiting for your sound…"
        } else if music.passage is some(passage) and music.beat is some(beat) {
          {announcement(level, passage, beat)}
        } else {
          {prompt}
        }
      </h2>
    </div>
    if music.passage is some(passage) and music.beat is some(beat) {
      <Progress passage={passage} beat={beat}/>
    } else {
      children()
    }
  </div>
}

// A run's phrases are called on every level, and a tune's only on the levels that have calls.
fn announcement(level: Level, passage: Passage, beat: Int) -> Text {
  if beat < 0 { return "Bells up…" }
  is_run = passage.kind == :run
  at = passage.phrases.get(beat / beats_per_phrase) else {
    return if is_run { "And bells down." } else { "And that’s the tune." }
  }

  if is_run { return words.numbered_call(passage.tune, at) }
  if level.has_calls { words.call(passage.tune, at) } else { "Phrase {at + 1}" }
}

// A numbered bead for each phrase. The one that's playing opens out to show its beats.
view Progress(passage: Passage, beat: Int) {
  current = beat.floor_div(beats_per_phrase)

  <ol class="progress" aria-label="Phrases">
    for order, at in passage.phrases key order {
      <li class.done={order < current} aria-current={if order == current { "step" }}>
        <span>"{at + 1}"</span>
        if order == current {
          for pulse in 0..beats_per_phrase { <i class.lit={pulse <= beat % beats_per_phrase}></i> }
        }
      </li>
    }
  </ol>
}
