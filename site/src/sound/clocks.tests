type Buffer = Int where 1 <= it <= 200
type Latency = Int where 0 <= it <= 2000
type Lateness = Int where 0 <= it <= 30

// A slow frame, or a freeze that's too short to stop the choir.
type Pause = Int where 1 <= it <= 800

// A device that plays steadily from `start`, by the page's clock. Each buffer is rendered as it's
// needed, or every other one is `lateness` after that.
data Device { start: u16, buffer: Buffer, lateness: Lateness }

fn Device.audio_clock(self, now: Int) -> Int {
  (count, part) = ((now - @start) / @buffer, (now - @start) % @buffer)
  if count % 2 == 1 and part < @lateness { count * @buffer } else { (count + 1) * @buffer }
}

// Sends forty beats of 500 ms, with frames that take each of these times in turn. Returns how late
// each is heard.
fn delays(device: Device, latency: Int, frames: [Pause]) -> List<F64> {
  var clocks = Clocks(), found = List<F64>(), now = Int(device.start), frame = 0
  while found.size < 40 {
    now += frames[frame % frames.size]
    frame += 1
    clocks.read(now, device.audio_clock(now))
    while clocks.have_watched(device.buffer) and now - device.start >= 500 * found.size {
      beat = F64(Int(device.start) + 4000 + 500 * found.size)
      sent = clocks.audio_time(beat, latency + device.buffer)
      expect clocks.audio_time(beat, latency + device.buffer) == sent
      found.push(F64(device.start) + sent + F64(latency) - beat)
    }
  }

  found
}

test "a steady device's beats are even, however the frames fall" (
  device: Device,
  latency: Latency,
  first: Pause,
  frames: List<Pause>,
) {
  found = delays(device, latency, [first] + frames)
  for at in 1..found.size { expect (found[at] - found[at - 1]).abs() <= 10.0 }
}

test "at sixty frames a second, each beat is heard within two frames of its time" (
  start: u16,
  buffer: Buffer,
  latency: Latency,
) {
  expect delays(Device { start, buffer, lateness: 0 }, latency, [17]).all(it => it.abs() <= 34.0)
}

test "after a silence, the clocks are compared afresh" {
  var clocks = Clocks()
  for now in 0..500 by 20 { clocks.read(now, now + 70) }
  expect clocks.have_watched(200) and clocks.audio_time(1000.0, 10) == 1060.0
  clocks.read(9000, 9040)
  expect not clocks.have_watched(200) and clocks.audio_time(9500.0, 10) == 9530.0
}

test "a buffer of over 40 ms has to be watched for its whole length" {
  var clocks = Clocks()
  clocks.read(0, 70)
  expect clocks.are_ready(40) and not clocks.are_ready(41)
  clocks.read(41, 111)
  expect clocks.are_ready(41) and not clocks.are_ready(42)
}
