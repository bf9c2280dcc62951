#!/usr/bin/env node
// Times the built page's beats on devices whose clocks move in jumps.
import assert from "node:assert/strict";
import { after, test } from "node:test";
import { startChromium } from "./studio/chromium.mjs";
import { fair } from "./studio/fair.mjs";

const chromium = await startChromium(process.env.SITE);
after(() => chromium.stop());

const owed = [26, 30, 50, 53, 76, 78];

// Plays the tune by ear. Each press is timed from the beat before, and is out by the next of `errors`.
async function playByEar(studio, owed, errors) {
  const hear = async beat => {
    while (studio.beats.length <= 4 + beat && studio.now() < 56_000) {
      await studio.waitUntil(studio.now() + 40);
    }
    return studio.beats[4 + beat];
  };
  studio.press("Space");
  for (const [order, beat] of owed.entries()) {
    await studio.waitUntil((await hear(beat - 1)) + 540 + errors[order % errors.length]);
    studio.press("Space");
  }
  await studio.waitUntil((await hear(88)) + 5 * 540);
}

function assertEven(beats, count, length) {
  const gaps = beats.slice(1).map((time, at) => Math.round(time - beats[at]));
  assert.deepEqual(gaps.filter(gap => Math.abs(gap - length) > 10), []);
  assert.equal(beats.length, count);
}

const perfect = /You rang 6 of your 6 notes, with no stray rings/;

// These are sizes that Chromium gives at 44,100 samples a second.
for (const buffer of [81.27, 171.25]) {
  test(`with a buffer of ${buffer} ms the beat is even, and presses on it earn their notes`, async () => {
    const recording = await chromium.record(fair, { buffer }, playByEar, owed, [0]);
    assertEven(recording.beats, 93, 540);
    assert.match(recording.screen, perfect);
  });
}
