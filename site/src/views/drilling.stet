// A drill, from its first run to its end. All of its state is here, and goes when the screen does.
import ../address { Piece }
import ../rules/attempt { Attempt }
import ../rules/drill { Drill }
import ./conductor { Conductor }
import ./controls { Controls }
import ./keys
import ./lights { Lights }
import ./performance { performance }
import ./score { RunScore }
import ./stage { Stage }
import ./words

const stopped = "The choir has stopped. An unfinished run doesn’t count."

// The children are the page's heading.
pub view Drilling(piece: Piece, score: Attempt, children: view(), on.back, on.retry) {
  var drill = Drill(score, piece.level)
  live run = performance(@drill.tune.bell, on.cue: begin(), on.finish: @drill.finish(value))
  live is_playing = @run.music.is_playing

  // A run has no sheet music, so this is none until the choir stops.
  live reviewed = if @is_playing { none } else { @drill.runs.last() }

  // This is empty during each run, so a screen reader speaks even a result that's the same.
  live result: Text = if @reviewed is some(last) { words.result(last) } else { "" }
  live prompt = words.prospect(@drill)
  live is_over = @drill.current() is none
  live label = if @is_playing { "Ring" } else if @is_over { "Your bell" } else { "Ring to begin" }

  fn begin() {
    if @drill.next_run() is some(passage) { @run.begin(passage, @drill.timing) }
  }

  fn skip() {
    @drill.skip()
    @run.forget()

    // Otherwise the Space that's meant to begin a run would skip another phrase.
    Window.focus("bell")
  }

  // While the choir waits, Space presses the button that has the focus, and doesn't ring.
  fn keep_key(event: KeyEvent) {
    if not @is_playing { event.stop_propagation() }
  }

  <main
    class="dark drill staged"
    on.keydown={if keys.rings_bell(event) { @run.ring(event.time_stamp) }}
  >
    children()
    <div class="ways" on.keydown={keep_key(event)}>
      <button on.click={on.back()}>"Back to the score"</button>
      if not @is_playing and not @is_over {
        <button on.click={skip()}>"Skip this phrase"</button>
      }
    </div>
    <Conductor
      level={piece.level}
      music={@run.music}
      prompt={@prompt}
      result={@result}
      remark={if @run.was_stopped { stopped } else { none }}
    >
      if @is_over {
        <div class="choices" on.keydown={keep_key(event)}>
          <button on.click={on.retry()}>"This tune again"</button>
          <button on.click={address.go_to_new_tune(piece.level)}>"A new tune"</button>
        </div>
      }
      <Checklist drill={@drill}/>
    </Conductor>
    if @reviewed is some(last) {
      <RunScore run={last}/>
    } else {
      <div class="scene">
        <Stage missing={@drill.tune.bell} ringing={@run.music.ringing}>
          if @run.under_way is some(attempt) {
            <Lights passage={attempt.passage} time={@run.music.time} presses={attempt.presses}/>
          }
        </Stage>
      </div>
    }
    <Controls label={@label} on.ring={@run.ring(value)}/>
  </main>
}

view Checklist(drill: Drill) {
  <ol class="checklist" aria-label="The phrases of this drill">
    for order, at in drill.phrases key order {
      fate = drill.fates.get(order)
      <li class.learned={fate == :learned} aria-current={if order == drill.fates.size { "step" }}>
        "{at + 1}"
        if fate is some(settled) { " {settled.name}" }
      </li>
    }
  </ol>
}
