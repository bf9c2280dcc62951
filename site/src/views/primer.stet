// Four small examples that teach the patterns, to see and to hear.
import icons { Icon }
import ../rules/choir { Passage }
import ../rules/melody { Melody, Pattern, beats_per_phrase }
import ../rules/tune { Link, Phrase, Tune }
import ../sound/playback { playback }

pub const bell = 6

// Each example is one phrase of a single short tune, after its theme.
table Example | title: Str             | source: Size | pattern: Pattern | caption: Str {
  repeat      | "A phrase repeats"     | 0            | :repeat          | "Its rests stay where they were."
  flip        | "It turns upside down" | 1            | :flip            | "Same start, but up becomes down."
  climb       | "It climbs a step"     | 0            | :climb           | "Every note moves to the next bell up."
  gap         | "It reaches your bell" | 3            | :climb           | "The gold notes are silent. Ring them!"
}

const sample = sample_tune()

fn sample_tune() -> Tune {
  var tune = Tune(bell)
  _ = tune.add(Phrase { melody: Melody { notes: [2, 3, 4, none, 4, 3, 2, none] } })
  for example in Example.all {
    melody = tune.phrases[example.source].melody.varied(example.pattern) else panic("it's in range")
    link = Link { source: example.source, pattern: example.pattern }
    if not tune.add(Phrase { melody, link }) { panic("the examples keep the rules") }
  }

  tune
}

fn passage_of(example: Example) -> Passage {
  Passage { tune: sample, beat_length: 500, phrases: [example.source, Int(example) + 1] }
}

pub view Primer(music: playback) {
  <ul class="primer">
    for example in Example.all {
      passage = passage_of(example)
      is_playing = music.passage == passage
      <li>
        <button
          aria-label={example.title}
          aria-pressed={is_playing}
          on.click={music.toggle(passage)}
        >
          <Outline passage={passage} now={if is_playing { music.beat } else { none }}/>
          <strong>
            <Icon name={if is_playing { icons.square } else { icons.play }}/>{example.title}
          </strong>
          <small class="muted">{example.caption}</small>
        </button>
      </li>
    }
  </ul>
}

// A dot for each note of a passage, at the height of its pitch.
view Outline(passage: Passage, now: Int?) {
  <svg class="outline" viewBox="0 0 200 62" aria-hidden="true">
    <path class="arrow" d="M94 41h12m-4-4l4 4l-4 4"/>
    for beat in 0..passage.beat_count() {
      note = sample.note_on(passage.tune_beat(beat) else continue) else continue
      <circle
        class.yours={note == bell}
        class.now={now == beat}
        cx={8 + 12 * beat + 16 * (beat / beats_per_phrase)}
        cy={56 - 8 * note}
        r="4"
      />
    }
  </svg>
}
