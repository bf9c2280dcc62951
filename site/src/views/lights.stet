// Each note that has sounded leaves a light, which rises from its ringer and fades. So the shape of
// the last phrase hangs in the air while the next is played.
import ../rules/attempt { Press }
import ../rules/choir { Passage }
import ../rules/melody { beats_per_phrase }
import ../rules/pitch { Pitch, bell_count }

// A light lasts a little over two phrases.
const beats_aloft = 18

pub view Lights(passage: Passage, time: Int, presses: [Press] = []) {
  now = time.floor_div(passage.beat_length)

  <svg aria-hidden="true">
    for beat in max(0, now - beats_aloft)..=now {
      y = height(passage, time - beat * passage.beat_length)

      // Phrases take turns at two colors, so that the eye can tell them apart.
      is_odd = (beat / beats_per_phrase) % 2 == 1
      for pitch in heard_on(beat, passage, presses) {
        for previous in heard_on(beat - 1, passage, presses) {
          <line
            class.odd={is_odd}
            x1="{across(previous)}%"
            y1="{height(passage, time - (beat - 1) * passage.beat_length)}%"
            x2="{across(pitch)}%"
            y2="{y}%"
          />
        }
      }
      for pitch in passage.bells_on(beat) {
        <g class="light" class.odd={is_odd}><Glow x={across(pitch)} y={y}/></g>
      }
    }
    for at, press in presses if press.beat >= now - beats_aloft key at {
      <g class={if press.verdict == :rung { "rung" } else { "stray" }}>
        <Glow x={across(passage.tune.bell)} y={height(passage, time - press.time)}/>
      </g>
    }
  </svg>
}

fn heard_on(beat: Int, passage: Passage, presses: [Press]) -> List<Pitch> {
  is_rung = presses.any(press => press.beat == beat and press.verdict == :rung)
  if is_rung { [passage.tune.bell] } else { passage.bells_on(beat) }
}

view Glow(x: F64, y: F64) {
  <circle class="halo" cx="{x}%" cy="{y}%" r="12"/>
  <circle class="core" cx="{x}%" cy="{y}%" r="5.5"/>
}

// These two are percentages of the air above the choir.
fn across(pitch: Pitch) -> F64 { 100.0 * (F64(pitch) + 0.5) / F64(bell_count) }

fn height(passage: Passage, age: Int) -> F64 {
  95.0 - 100.0 * F64(age) / F64(beats_aloft * passage.beat_length)
}
