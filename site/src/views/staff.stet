// One phrase in ordinary notation, with the player's presses marked under it.
import ../rules/attempt { Attempt, Press }
import ../rules/melody { Melody, beats_per_phrase }
import ../rules/pitch { Pitch }
import ./words

const beat_width = 58
const middle_line: Pitch = 6

const treble_clef = "M21 61c-7-3-5-13 3-13c11 0 13 18-2 18c-14 0-18-14-8-23c6-6 14-10 14-20c0-5-1-9-3-10c-5 4-7 11-5 19l7 42c1 9-11 10-11 3a1.5 1.5 0 1 1 1 2"
const quarter_rest = "M-2 32l6 8c-5 5-5 7 0 13c-8-3-8 3-3 8"

// Only the player's own notes are `rung` or `missed`.
type Outcome = choir | rung | missed

fn x_of(beat: Int) -> Int { 76 + beat_width * beat }

fn y_of(pitch: Pitch) -> Int { 76 - 5 * pitch }

// `order` is the phrase's place in the passage, and `now` is the beat of it that's being played.
pub view Staff(attempt: Attempt, order: Int, now: Int?) {
  passage = attempt.passage
  phrase = passage.tune.phrases[passage.phrases[order]]
  melody = phrase.melody
  start = order * beats_per_phrase

  <svg viewBox="0 0 520 106" role="img" aria-label={words.spelled(attempt, order)}>
    if now is some(beat) {
      <rect class="cursor" x={x_of(beat) - 20} y="12" width="40" height="70" rx="8"/>
    }
    <path
      class="lines"
      d="M1 26h518M1 36h518M1 46h518M1 56h518M1 66h518M1 26v40M279 26v40M519 26v40"
    />
    <path class="clef" d={treble_clef}/>
    <polyline class="shape" points={contour(melody)}/>
    if phrase.link is some(link) {
      <polyline class="source" points={contour(passage.tune.phrases[link.source].melody)}/>
    }
    for beat, note in melody.notes key beat {
      if note is some(pitch) {
        <Note x={x_of(beat)} pitch={pitch} outcome={outcome_on(attempt, start + beat)}/>
      } else {
        <path class="rest" d={quarter_rest} transform="translate({x_of(beat)})"/>
      }
    }
    for at, press in attempt.presses if press.beat / beats_per_phrase == order key at {
      offset = beat_width * (press.time - start * passage.beat_length) / passage.beat_length
      <Mark x={x_of(0) + offset} press={press} is_named={is_first_stray(attempt.presses, at)}/>
    }
  </svg>
}

fn contour(melody: Melody) -> Text {
  var points = List<Text>()
  for beat, note in melody.notes {
    if note is some(pitch) { points.push("{x_of(beat)},{y_of(pitch)}") }
  }

  points.join(" ")
}

fn outcome_on(attempt: Attempt, beat: Int) -> Outcome {
  if not attempt.passage.is_owed(beat) { return :choir }
  if attempt.is_rung(beat) { :rung } else { :missed }
}

// A beat has room for just one word under it.
fn is_first_stray(presses: [Press], order: Int) -> Bool {
  presses.find_where(press => press.beat == presses[order].beat and press.verdict != :rung) == order
}

view Note(x: Int, pitch: Pitch, outcome: Outcome) {
  <g class="note {outcome.name}" transform="translate({x} {y_of(pitch)})">
    if outcome != :choir { <circle r="13"/> }
    if pitch == 0 { <path d="M-11 0h22"/> }
    <path d={if pitch < middle_line { "M5.6-1v-31" } else { "M-5.6 1v29" }}/>
    <ellipse rx="6.4" ry="4.6" transform="rotate(-20)"/>
  </g>
}

view Mark(x: Int, press: Press, is_named: Bool) {
  <g class="mark" class.stray={press.verdict != :rung} transform="translate({x} 88)">
    <path d={if press.verdict == :rung { "M0-4l4.5 7h-9z" } else { "M-3-3l6 6m0-6l-6 6" }}/>
    if is_named { <text y="15">{words.verdict(press.verdict)}</text> }
  </g>
}
