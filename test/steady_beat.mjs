#!/usr/bin/env node
// Times the built page's beats on devices whose clocks move in jumps.
import assert from "node:assert/strict";
import { after, test } from "node:test";
import { startChromium } from "./studio/chromium.mjs";
import { fair } from "./studio/fair.mjs";

const chromium = await startChromium(process.env.SITE);
after(() => chromium.stop());

// Plays the tune up to the `last` beat. Each press is timed from when the beat before it was heard,
// and is out by its `error`. Returns how many of the latest presses earned a note.
async function playByEar(studio, steps, last) {
  const hear = async beat => {
    while (studio.beats.length <= 4 + beat && studio.now() < 56_000) {
      await studio.waitUntil(studio.now() + 40);
    }
    return studio.beats[4 + beat];
  };
  studio.press("Space");
  for (const { beat, error = 0, freeze, headphones } of steps) {
    await studio.waitUntil((await hear(beat - 1)) + 540 + error);
    if (freeze) await studio.freezeUntil(studio.now() + freeze);
    else if (headphones) studio.changeDevice(headphones);
    else studio.press("Space");
  }
  await studio.waitUntil((await hear(last)) + (last === 88 ? 5 * 540 : 0));
  return document.querySelectorAll(".rung").length;
}

function assertEven(beats, length) {
  const gaps = beats.slice(1).map((time, at) => Math.round(time - beats[at]));
  assert.ok(gaps.length >= 7, "too few beats were heard");
  assert.deepEqual(gaps.filter(gap => Math.abs(gap - length) > 10), []);
}

// These are sizes that Chromium gives at 44,100 samples a second.
for (const buffer of [81.27, 171.25]) {
  test(`with a buffer of ${buffer} ms the beat is even, and presses on it earn their notes`, async () => {
    const presses = [26, 30, 50, 53, 76, 78].map(beat => ({ beat }));
    const recording = await chromium.record(fair, { buffer }, playByEar, presses, 88);
    assertEven(recording.beats, 540);
    assert.equal(recording.beats.length, 93);
    assert.match(recording.screen, /You rang 6 of your 6 notes, with no stray rings/);
  });
}

// A press may be out by 216 ms, and falls on a frame. So these earn their notes only if they're
// judged within about 50 ms of the beat that's heard.
const earlyAndLate = [{ beat: 26, error: -160 }, { beat: 30, error: 160 }];
const longestRecording = 24_000;

let seed = 1;
const below = limit => (seed = (seed * 48271) % 2147483647) % limit;

for (const buffer of [10, 46, 60 + below(50), 110 + below(50), 160 + below(40), 200]) {
  const device = { buffer, latency: below(600), warmUp: below(900), drift: (below(5) - 2) / 1000 };
  const freeze = { beat: 2 + below(20), freeze: 200 + below(440) };
  test(`the beat is even, and is the one that's judged: ${JSON.stringify([device, freeze])}`, async () => {
    const steps = [freeze, ...earlyAndLate];
    const recording = await chromium.record(fair, { ...device, longestRecording }, playByEar, steps, 31);
    assertEven(recording.beats, 540);
    assert.equal(recording.seen, 2);
  });
}

for (const [device, headphones] of [
  [{ buffer: 10 }, { latency: 240, pause: 0 }],
  [{ buffer: 10 }, { latency: 0, pause: 120 }],
  [{ buffer: 171.25 }, { latency: 120, pause: 0 }],
  [{ buffer: 200 }, { latency: 200, pause: 280 }],
  [{ buffer: 200, latency: 160 }, { latency: 0, pause: 0 }],
]) {
  test(`presses follow the sound to another device: ${JSON.stringify([device, headphones])}`, async () => {
    const steps = [{ beat: 21, headphones }, ...earlyAndLate];
    const recording = await chromium.record(fair, { ...device, longestRecording }, playByEar, steps, 31);
    assertEven(recording.beats.slice(4 + 24), 540);
    assert.equal(recording.seen, 2);
  });
}

test("the beat is even from the score and in a run, each begun after a silence", async () => {
  const device = { buffer: 187, longestRecording: 100_000 };
  const { beats, seen } = await chromium.record(fair, device, async studio => {
    studio.press("Space");
    await studio.waitUntil(56_000);
    const spans = [];
    for (const label of ["Hear phrase 1, then 2", "Ring along", "Drill my mistakes"]) {
      await studio.waitUntil(studio.now() + 2000);
      const first = studio.beats.length;
      studio.click(label);
      await studio.waitUntil(studio.now() + 40);
      if (label === "Drill my mistakes") studio.press("Space");
      await studio.waitUntil(studio.now() + 8000);
      spans.push([first, studio.beats.length]);
      studio.press("Escape");
    }
    return spans;
  });
  for (const [order, span] of seen.entries()) assertEven(beats.slice(...span), [540, 540, 810][order]);
});
