// What a go at a tune and a run of a drill have in common: the choir plays a passage, and the
// player's presses are judged against it.
import ../rules/attempt { Attempt, Timing }
import ../rules/choir { Passage }
import ../rules/pitch { Pitch }
import ../sound/handbell
import ../sound/playback { playback }

// `on.cue` is called for a ring while the choir waits, and its handler may `begin` a passage.
// `on.count` is called for each press that's a note or a stray.
pub helper performance(bell: Pitch, on.cue, on.count, on.finish: Attempt) {
  pub live music = playback(on.finish: finish())

  // The one that was begun last. It may be finished while its closing beats are still to come.
  var attempt: Attempt? = none
  var is_finished = false

  // If there is one, it's in just one of these three states.
  pub live under_way: Attempt? = if @music.is_playing { @attempt } else { none }

  pub live completed: Attempt? = if @is_finished and not @music.is_playing {
    @attempt
  } else {
    none
  }

  pub live was_stopped = @attempt is not none and not @is_finished and not @music.is_playing

  pub fn begin(passage: Passage, timing: Timing) {
    @attempt = Attempt(passage, timing)
    @is_finished = false
    @music.play(passage)
  }

  // Call this only while the choir waits.
  pub fn forget() {
    @attempt = none
    @is_finished = false
  }

  pub fn ring(page_time: F64) {
    handbell.ring(bell)
    if not @music.is_playing { return on.cue() }
    if @music.time_of(page_time) is some(time) and judge(time) { on.count() }
  }

  // Returns false if the press was free.
  fn judge(time: Int) -> Bool {
    edit judged = @attempt else panic("the choir plays only what was begun")
    counted = judged.presses.size
    judged.press(time)
    judged.presses.size > counted
  }

  fn finish() {
    @is_finished = true
    on.finish(@attempt else panic("the choir plays only what was begun"))
  }
}
