// Works out how far the audio clock is ahead of the page's. All times are in milliseconds.
//
// The audio clock stands still and then jumps by a whole buffer, so one reading may be out by that
// much. The beat would limp if it followed each of them.

const largest_buffer = 200

// Readings are kept for long enough to see a jump, even if one comes late.
const memory = 2 * largest_buffer

// The choir has stopped by now, if the clocks haven't been read. The device may since have changed.
const longest_absence = 1000

// A change of up to `tolerance` is made up by a `nudge` on each beat, which is too little to hear.
const tolerance = 40
const nudge = 4

// With a buffer of up to this length, even a single reading is close enough for nudges to mend.
const small_buffer = tolerance

data Range { least: Int, most: Int } where least <= most

// `used` times the beats, and `known` is where the readings so far have put the true gap.
data Gap { used: Int, known: Range }

fn Gap.new(seen: Range) -> Gap { Gap { used: seen.least, known: seen } }

// Gives the gap for the next beat, when the latest readings put the true one in `seen`.
fn Gap.next(self, seen: Range) -> Gap {
  // While the true gap stays the same it's never lost, no beat is out by more than 10 ms, and the
  // gap that's used never strays further from it than the least that it's known to be.
  claim every truth in @known.least..=@known.most {
    if seen.least <= truth <= seen.most {
      result.known.least <= truth <= result.known.most
        and (result.used - @used).abs() <= 10
        and (result.used - truth).abs() <= max((@used - truth).abs(), truth - result.known.least)
    }
  }

  // One that has plainly changed, as when the sound moves to headphones, is followed at once.
  claim if seen.least > @known.most + 40 or seen.most < @known.least - 40 {
    seen.least <= result.used <= seen.most
  }

  if seen.least > @known.most + tolerance or seen.most < @known.least - tolerance {
    return Gap(seen)
  }

  known = Range {
    least: @known.least.clamp(seen.least, seen.most),
    most: @known.most.clamp(seen.least, seen.most),
  }

  Gap { used: @used + (known.least - @used).clamp(-nudge, nudge), known }
}

data Reading { page: Int, audio: Int }

// `gap` timed `last_beat`. A beat's sounds are sent one by one, but have to be heard together, so
// the gap moves on only for a new beat.
pub type Clocks { readings: List<Reading>, gap: Gap? = none, last_beat: F64? = none }

pub fn Clocks.new() -> Clocks { Clocks { readings: [] } }

pub fn Clocks.read(edit self, page: Int, audio: Int) {
  if @readings.last() is some(last) and page - last.page > longest_absence { self = Clocks() }
  @readings.push(Reading { page, audio })
  while @readings.size > 1 and page - @readings[1].page >= memory { _ = @readings.remove(0) }
}

// Whether there have been enough readings to time a beat by. A large buffer has to be watched for a
// while, to tell which part of it is being heard.
pub fn Clocks.are_ready(self, buffer: Int) -> Bool {
  buffer <= small_buffer or @have_watched(buffer)
}

// Whether the readings span a buffer of this length, and so have seen the audio clock jump.
fn Clocks.have_watched(self, buffer: Int) -> Bool {
  [first, .., last] = @readings else return false
  last.page - first.page >= min(buffer, memory)
}

// When to start a sound by the audio clock, for it to be heard at `beat` by the page's. `latency`
// is how long the end of a buffer that has just been rendered takes to reach the ear.
pub fn Clocks.audio_time(edit self, beat: F64, latency: Int) -> F64 {
  lead = @lead()
  seen = Range { least: lead.least - latency, most: lead.most - latency }
  gap = match @gap {
    none => Gap(seen)
    some(last) if @last_beat == beat => last
    some(last) => last.next(seen)
  }

  @gap = gap
  @last_beat = beat
  beat + F64(gap.used)
}

// How far ahead the audio clock is just as it jumps. No reading has it further ahead than that, and
// each jump came after the reading before it.
fn Clocks.lead(self) -> Range {
  least = @readings.map(it => it.audio - it.page).max() else panic("the clocks have been read")
  if not @have_watched(memory) { return Range { least, most: least + largest_buffer } }
  var most = least
  for at in 1..@readings.size {
    most = max(most, @readings[at].audio - @readings[at - 1].page)
  }

  Range { least, most }
}
