// Plays a passage in time, and says where the choir has got to.
import browser
import ../rules/choir { Passage }
import ../rules/pitch { Pitch }
import ./speaker { Speaker }

// These are in milliseconds. Sounds are sent ahead, so that a slow frame can't upset the rhythm.
const lookahead = 700
const longest_stall = lookahead + 100
const breath = 250
const patience = 1000
const frame_length = 20

// The player gets longer before a count-in, since they've just rung their own bell.
const breath_before_count_in = 1000

// However playing is cut short, the sounds that were sent ahead are silenced.
unique type SoundsAhead {} cleanup Speaker.hush()

// Why the choir can't go on. A stall is known by the time of the last frame before it.
type Trouble = lost_device | stall(last_frame: Int)

// `on.finish` is called at most once for a passage. That's as its last phrase ends, which is before
// any closing chord, or else at a stop that's late enough to finish it.
pub helper playback(on.finish) {
  pub var passage: Passage? = none

  // When the latest frame was drawn, in milliseconds from the passage's beat 0.
  pub var time = 0

  // When beat 0 falls, by the page's clock. This is none until the device is ready.
  var origin: F64? = none
  var times_started = 0

  // This is true once the device has taken so long to start that the player should be told.
  pub var is_kept_waiting = false

  pub live is_playing = @passage is not none
  pub live beat: Int? = @passage.map(it => @time.floor_div(it.beat_length))
  pub live tune_beat: Int? = if @beat is some(beat) { @passage?.tune_beat(beat) } else { none }

  pub live ringing: List<Pitch> = if @passage is some(passage) {
    raised_bells(passage, @time)
  } else {
    []
  }

  // Turns the time of a press into a time in the passage. It has none until the first beat has
  // come, since a stall may yet put that off.
  pub fn time_of(page_time: F64) -> Int? {
    if @time < (try @passage).first_beat_time() { return none }
    since(try @origin, page_time)
  }

  pub fn play(chosen: Passage) {
    Speaker.wake()
    pause = if chosen.kind == :excerpt { breath } else { breath_before_count_in }
    @passage = chosen
    @time = chosen.first_beat_time() - pause
    @origin = none
    @times_started += 1
  }

  // How far the player has followed the choir, which is none if it isn't playing yet.
  fn time_reached() -> Int? {
    now = since(try @origin, window.performance.now())
    if has_stalled(now) { start_of_stall(@time) } else { now }
  }

  // In a long stall the player can't see the choir or hear their own bell, which isn't fair.
  fn has_stalled(now: Int) -> Bool { now - @time > longest_stall }

  pub fn stop() { stop_at(time_reached()) }

  fn stop_at(reached: Int?) {
    if @passage is some(playing) and @time < playing.finish_time() and reached is some(time) {
      if playing.is_finished_by_stop(time) { on.finish() }
    }

    @passage = none
    @is_kept_waiting = false
    @origin = none
  }

  pub fn toggle(chosen: Passage) {
    if @passage == chosen { stop() } else { play(chosen) }
  }

  // This is a task, and not an action, so that it ends when its screen is left.
  task keep_time {
    run while @is_playing
    restart on @times_started

    playing = @passage else return
    ahead = SoundsAhead {}
    await play_through(playing) catch trouble { return handle(trouble, playing) }
    ahead.cancel_cleanup()
    stop()
  }

  fn play_through(playing: Passage) {
    await start(playing)
    var next_beat = playing.first_beat(), frame_before = @time
    while @origin is some(origin) and @time < playing.end_time() {
      // A shorter stall shows only now, as a beat that it has made too late. The frame that it held
      // up is already `@time`, so it began after the one before.
      if not send_beats_ahead(playing, origin, edit next_beat) { fail Trouble.stall(frame_before) }
      frame_before = @time
      move_on(playing, since(origin, await next_frame()))
    }
  }

  // The pause runs from when the choir was asked to play. But however slow the device is, a breath
  // is heard before the first beat.
  fn start(playing: Passage) {
    asked = await next_frame()
    ready = await wait_for_device(asked)
    opening = (soonest_heard() else fail Trouble.lost_device) + breath
    @origin = max(asked - F64(@time), opening - F64(playing.first_beat_time()))
    if @origin is some(origin) { @time = since(origin, ready) }
  }

  // Gives the page's clock at the first frame that finds the device ready.
  fn wait_for_device(asked: F64) -> F64 {
    var frame = asked
    while soonest_heard() is none {
      @is_kept_waiting = frame - asked > patience
      frame = await next_frame()
    }

    @is_kept_waiting = false
    frame
  }

  // A long stall shows in the frame that it held up, before that becomes `@time`.
  fn move_on(playing: Passage, now: Int) {
    if has_stalled(now) { fail Trouble.stall(@time) }
    if @time < playing.finish_time() <= now { on.finish() }
    @time = now
  }

  fn handle(trouble: Trouble, playing: Passage) {
    match trouble {
      :lost_device => stop()

      // A stall before the first beat costs the player nothing, so the choir takes a new breath.
      :stall(last_frame) if last_frame < playing.first_beat_time() => play(playing)
      :stall(last_frame) => stop_at(start_of_stall(last_frame))
    }
  }

  // A screen's key handler won't do for this, since a tip that's showing keeps Escape from it.
  task stop_on_escape {
    run while @is_playing

    await Window.wait_for_key("Escape")
    stop()
  }

  task stop_when_hidden {
    loop {
      await Window.wait_for(["visibilitychange"])
      if not Window.is_visible() { stop() }
    }
  }

  task stop_on_leaving {
    on_exit(() => stop())
    await until false
  }
}

// Gives the page's clock as the frame is drawn. The frame's own time may be from before a stall.
fn next_frame() -> F64 {
  _ = await Window.next_frame()
  window.performance.now()
}

fn since(origin: F64, page_time: F64) -> Int {
  (page_time - origin).round().to_int() else panic("the page's clock is finite")
}

// A stall counts from when it began. That can be as late as the first frame that it held up.
fn start_of_stall(last_frame: Int) -> Int { last_frame + frame_length }

// Measures the soonest that a sound could reach the ear, by the page's clock.
fn soonest_heard() -> F64? { window.performance.now() + (try Speaker.measure_latency()) }

// Sends each beat that's within the lookahead. Returns false if one couldn't be heard on time.
fn send_beats_ahead(passage: Passage, origin: F64, edit next_beat: Int) -> Bool {
  horizon = (soonest_heard() else fail Trouble.lost_device) + lookahead
  while origin + F64(next_beat * passage.beat_length) <= horizon {
    if not send_beat(passage, next_beat, origin) { return false }
    next_beat += 1
  }

  true
}

// Returns false, and sends nothing, if the beat couldn't be heard on time.
fn send_beat(passage: Passage, beat: Int, origin: F64) -> Bool {
  claim before Speaker.schedule(sent, _) { sent != :bell(passage.tune.bell) }

  // The speaker gets each of the beat's sounds once, and no other, for the moment of that beat.
  claim Speaker.schedule.calls.map(call => call.args.sound)
    == if result { passage.sounds_on(beat) } else { [] }
  claim before Speaker.schedule(_, due) { identical(due, origin + F64(beat * passage.beat_length)) }

  // A sound that came late would leave a gap where there's a note. So none is sent unless the
  // device is playing, and can still get it to the ear on time.
  claim before Speaker.schedule(_, due) {
    last soonest_heard returned some(soonest) and soonest <= due
  }

  // That's the only reason for which a beat is held back.
  claim result
    == (last soonest_heard returned some(soonest)
      and soonest <= origin + F64(beat * passage.beat_length))

  moment = origin + F64(beat * passage.beat_length)
  is_in_time = soonest_heard() is some(soonest) and soonest <= moment
  if not is_in_time { return false }
  for sound in passage.sounds_on(beat) { Speaker.schedule(sound, moment) }
  true
}

// A ringer holds their bell up for the first half of the beat.
fn raised_bells(passage: Passage, time: Int) -> List<Pitch> {
  if time.floor_mod(passage.beat_length) > passage.beat_length / 2 { return [] }
  passage.bells_on(time.floor_div(passage.beat_length))
}
