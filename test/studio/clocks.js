// This runs in the page before the page's own script. Time then passes only when a test waits, and
// Chromium's real Web Audio renders into a recording. So a slow machine hears the same as a fast one.
//
// Times are in milliseconds. A sound takes `latency` to get from the device to the ear, and the
// device takes `warmUp` to start once it's been asked to. Unless it `tellsWarmUp`, it says that
// it's running meanwhile, as Chromium's does. One that has a `buffer` renders that much at a time,
// just as it's needed, so its clock moves in jumps. Its clock gains `drift` on each millisecond.
// Unless the browser `hasWebAudio`, there's no device at all, and nothing is recorded.
function takeOverClocks({
  latency = 0, warmUp = 0, tellsLatency = true, tellsWarmUp = true, longestRecording = 60_000,
  buffer = 0, drift = 0, hasWebAudio = true,
}) {
  // This isn't the rate that the bells are made at, since a real device's needn't be. A frame is a
  // whole number of Web Audio's blocks of 128 samples.
  const samplesPerMs = 32;
  const frameLength = 40;

  // The page has been open for a while, so its clock is nowhere near the device's.
  const opened = 7000;
  let now = opened;
  performance.now = () => now;
  Object.defineProperty(Event.prototype, "timeStamp", { get: () => now });

  const frames = new Map();
  let lastFrameId = 0;
  window.requestAnimationFrame = draw => (frames.set(++lastFrameId, draw), lastFrameId);
  window.cancelAnimationFrame = id => frames.delete(id);

  // When each sound that was sent ahead is to start by the device's clock, until it's rendered.
  let unrendered = [];
  const { start } = AudioBufferSourceNode.prototype;
  AudioBufferSourceNode.prototype.start = function (when) {
    if (when > 0) unrendered.push(1000 * Math.max(when, device.currentTime));
    start.call(this, when);
  };

  // When each of those beats reaches the ear.
  const beats = [];

  let device;
  window.AudioContext = class extends OfflineAudioContext {
    startsAt = Infinity;
    stopsAt = Infinity;
    rendering;
    rendered = 0;

    constructor() {
      super(2, longestRecording * samplesPerMs, 1000 * samplesPerMs);
      if (device) throw new Error("The page opened a second AudioContext.");
      if (tellsLatency) this.outputLatency = latency / 1000;
      if (buffer) this.baseLatency = buffer / 1000;
      device = this;
    }

    get state() {
      if (now >= this.stopsAt) return "interrupted";
      if (!tellsWarmUp && this.startsAt < Infinity) return "running";
      return now >= this.startsAt ? "running" : "suspended";
    }

    async resume() {
      this.startsAt = Math.min(this.startsAt, now + warmUp);
    }

    async catchUp() {
      if (now <= this.startsAt || now > this.stopsAt) return;

      const played = (now - this.startsAt) * (1 + drift);
      const needed = buffer ? buffer * Math.ceil(played / buffer) : played;
      if (needed <= this.rendered) return;

      // Chromium rounds this up to the end of a block.
      const paused = super.suspend((needed - 1) / 1000);
      if (this.rendering) super.resume();
      else this.rendering = this.startRendering();
      await paused;

      this.rendered = 1000 * this.currentTime;
      for (const time of new Set(unrendered.filter(time => time < this.rendered))) {
        beats.push(this.startsAt + time / (1 + drift) + latency - opened);
      }
      unrendered = unrendered.filter(time => time >= this.rendered);
    }

    // What has reached each ear since the scene began.
    async ears() {
      if (!this.rendering) throw new Error("The page never resumed its AudioContext.");
      super.resume();
      const rendered = await this.rendering;
      const delay = (this.startsAt + latency - opened) * samplesPerMs;
      return [0, 1].map(channel => {
        const heard = new Float32Array((now - opened) * samplesPerMs);
        heard.set(rendered.getChannelData(channel).subarray(0, heard.length - delay), delay);
        return heard.fill(0, (this.stopsAt + latency - opened) * samplesPerMs);
      });
    }
  };

  if (!hasWebAudio) delete window.AudioContext;

  const settle = () => scheduler.postTask(() => {});

  function drawFrame(time) {
    const due = [...frames.values()];
    frames.clear();
    for (const draw of due) draw(time);
  }

  const base64 = samples => new Promise(done => {
    const reader = new FileReader();
    reader.onload = () => done(reader.result.split(",")[1]);
    reader.readAsDataURL(new Blob([samples]));
  });

  return {
    beats,
    now: () => now - opened,

    // A scene's times count from its start, and fall on frames.
    async waitUntil(time) {
      while (now + frameLength / 2 <= opened + time) {
        await settle();
        now += frameLength;
        await device?.catchUp();
        drawFrame(now);
      }
      await settle();
    },

    // The page is too busy to draw until this time, but the device plays on.
    async freezeUntil(time) {
      now = opened + time;
      await device.catchUp();
    },

    // The same, but a frame had already begun. As in Chromium, it's then drawn with its old time.
    async holdFrameUntil(time) {
      await settle();
      const begun = now;
      await this.freezeUntil(time);
      drawFrame(begun);
    },

    // Something else takes the device, as a phone call does, while the page stays in view.
    interrupt() {
      device.stopsAt = now;
    },

    // The sound moves to headphones, and the device stands still for `pause`. Only `beats` follows
    // this and `drift`, and the recording doesn't.
    changeDevice({ latency: newLatency, pause }) {
      latency = newLatency;
      device.outputLatency = latency / 1000;
      device.startsAt += pause;
    },

    press(code) {
      const key = code === "Space" ? " " : code;
      for (const type of ["keydown", "keyup"]) {
        const event = new KeyboardEvent(type, { key, code, bubbles: true, cancelable: true });
        document.activeElement.dispatchEvent(event);
      }
    },

    async ringAt(times) {
      for (const time of times) {
        await this.waitUntil(time);
        this.press("Space");
      }
    },

    // Waits for the choir's first bell to be raised, and returns when its beat fell. That was at
    // some time during the frame before.
    async findFirstBeat(patience = 12_000) {
      const deadline = this.now() + patience;
      while (!document.querySelector(".sounding")) {
        if (this.now() >= deadline) throw new Error("The choir didn't begin.");
        await this.waitUntil(this.now() + frameLength);
      }
      return this.now() - frameLength / 2;
    },

    click(label) {
      const controls = [...document.querySelectorAll("a, button")];
      controls.find(control => (control.ariaLabel ?? control.textContent) === label).click();
    },

    async record(scene, values) {
      for (let tries = 0; !document.querySelector("main"); tries++) {
        if (tries === 3000) throw new Error("The page didn't load.");
        await new Promise(wake => setTimeout(wake, 20));
      }
      const seen = await scene(this, ...values);
      const ears = hasWebAudio ? await Promise.all((await device.ears()).map(base64)) : [];
      return { ears, samplesPerMs, beats, seen, screen: document.body.innerText };
    },
  };
}
