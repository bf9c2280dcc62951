// A drill, from its first run to its end. All of its state is here, and goes when the screen does.
import ../address { Piece }
import ../rules/attempt { Attempt }
import ../rules/drill { Drill }
import ../sound/handbell
import ../sound/playback { playback }
import ./conductor { Conductor }
import ./controls { Controls }
import ./keys
import ./lights { Lights }
import ./score { RunScore }
import ./stage { Stage }
import ./words

const stopped = "The choir has stopped. An unfinished run doesn’t count."

// The children are the page's heading.
pub view Drilling(piece: Piece, score: Attempt, children: view(), on.back, on.retry) {
  live music = playback(on.finish: finish(), on.stop: {})
  var drill = Drill(score, piece.level)

  // The run that was begun last.
  var run: Attempt? = none
  var is_unfinished = false

  // A run has no sheet music, so this is none until the choir stops.
  live reviewed = if @music.is_playing { none } else { @drill.runs.last() }

  // This is empty during each run, so a screen reader speaks even a result that's the same.
  live result: Text = if @reviewed is some(last) { words.result(last) } else { "" }
  live is_over = @drill.current() is none
  live label = if @music.is_playing {
    "Ring"
  } else if @is_over {
    "Your bell"
  } else {
    "Ring to begin"
  }

  fn begin() {
    passage = @drill.next_run() else return
    @run = Attempt(passage, @drill.timing)
    @is_unfinished = true
    @music.play(passage)
  }

  fn finish() {
    @drill.finish(@run else panic("the choir plays only a run that was begun"))
    @is_unfinished = false
  }

  fn skip() {
    @drill.skip()
    @is_unfinished = false

    // Otherwise the Space that's meant to begin a run would skip another phrase.
    Window.focus("bell")
  }

  fn ring(page_time: F64) {
    handbell.ring(@drill.tune.bell)
    if not @music.is_playing { return begin() }
    if @music.time_of(page_time) is some(time) and edit @run is some(run) { run.press(time) }
  }

  // While the choir waits, Space presses the button that has the focus, and doesn't ring.
  fn keep_key(event: KeyEvent) {
    if not @music.is_playing { event.stop_propagation() }
  }

  <main class="dark staged" on.keydown={if keys.rings_bell(event) { ring(event.time_stamp) }}>
    children()
    <div class="ways" on.keydown={keep_key(event)}>
      <button on.click={on.back()}>"Back to the score"</button>
      if not @music.is_playing and not @is_over {
        <button on.click={skip()}>"Skip this phrase"</button>
      }
    </div>
    <Conductor
      level={piece.level}
      music={@music}
      prompt={words.prospect(@drill)}
      result={@result}
      remark={if @is_unfinished and not @music.is_playing { stopped } else { none }}
    >
      if @is_over {
        <div class="choices" on.keydown={keep_key(event)}>
          <button on.click={on.retry()}>"This tune again"</button>
          <button on.click={address.go_to_new_tune(piece.level)}>"A new tune"</button>
        </div>
      }
      <Checklist drill={@drill}/>
    </Conductor>
    if @reviewed is some(last) {
      <RunScore run={last}/>
    } else {
      <div class="scene">
        <Stage missing={@drill.tune.bell} ringing={@music.ringing}>
          if @music.is_playing and @run is some(run) {
            <Lights passage={run.passage} time={@music.time} presses={run.presses}/>
          }
        </Stage>
      </div>
    }
    <Controls label={@label} on.ring={ring(value)}/>
  </main>
}

view Checklist(drill: Drill) {
  <ol class="checklist" aria-label="The phrases of this drill">
    for order, at in drill.phrases key order {
      fate = drill.fates.get(order)
      <li class.learned={fate == :learned} aria-current={if order == drill.fates.size { "step" }}>
        "{at + 1}"
        if fate is some(settled) { " {settled.name}" }
      </li>
    }
  </ol>
}
