#!/usr/bin/env node
// Begins the built page's tune as a slow computer would.
import assert from "node:assert/strict";
import { after, test } from "node:test";
import { startChromium } from "./studio/chromium.mjs";
import { loudness } from "./studio/ear.mjs";
import { due, fair, yourPart } from "./studio/fair.mjs";

const chromium = await startChromium(process.env.SITE);
after(() => chromium.stop());

// Presses Space once, and is slow to answer. From when the first note is shown, it rings at these
// times and plays on until `end`. Returns when that note was due.
async function beginSlowly(studio, length, presses, end) {
  studio.press("Space");
  await studio.holdFrameUntil(length);
  let shown = length;
  while (!document.querySelector(".sounding") && shown < length + 8000) {
    await studio.waitUntil((shown += 40));
  }

  const start = shown - 20;
  for (const time of presses) {
    await studio.waitUntil(start + time);
    studio.press("Space");
  }
  await studio.waitUntil(start + end);
  return start;
}

// Four taps were heard, a beat apart, and the last of them a beat before the first note.
function assertCountedIn(recording) {
  const start = recording.seen;
  assert.doesNotMatch(recording.screen, /The choir has stopped/);
  for (const time of [-4, -3, -2, -1].map(beat => start + 540 * beat)) {
    assert.ok(loudness(recording, time - 120, time - 20) < 0.1, `it isn't quiet before ${time}`);
    assert.ok(loudness(recording, time - 20, time + 40) > 0.2, `there's no tap at ${time}`);
  }
}

test("a first Space that takes a second and a half brings the count-in and the tune", async () => {
  const presses = yourPart.map(time => time - due(0));
  const recording = await chromium.record(fair, {}, beginSlowly, 1500, presses, 540 * 93);
  assertCountedIn(recording);
  assert.match(recording.screen, /★★★[^]*You rang 6 of your 6 notes, with no stray rings/);
  assert.doesNotMatch(recording.screen, /these aren’t kept/);
});
