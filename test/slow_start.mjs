#!/usr/bin/env node
// Starts the built page's choir as a slow computer would.
import assert from "node:assert/strict";
import { after, test } from "node:test";
import { startChromium } from "./studio/chromium.mjs";
import { loudness, strikes } from "./studio/ear.mjs";
import { assertHeard, choirsPart, due, fair, startingAt, yourPart } from "./studio/fair.mjs";

const chromium = await startChromium(process.env.SITE);
after(() => chromium.stop());

// Presses Space, and stalls `at` ms later. A player who `isImpatient` presses again meanwhile. From
// when the first note is shown, it rings at `presses` and plays on until `end`.
async function beginSlowly(studio, { at = 0, length, holdsFrame, isImpatient }, presses, end) {
  studio.press("Space");
  await studio.waitUntil(at);
  await (holdsFrame ? studio.holdFrameUntil(at + length) : studio.freezeUntil(at + length));
  if (isImpatient) studio.press("Space");
  const start = await studio.findFirstBeat(8000);
  await studio.ringAt(presses.map(time => start + time));
  await studio.waitUntil(start + end);
  return { start, diary: localStorage.diary };
}

// Four taps were heard, a beat apart, and the last of them a beat before the first note.
function assertCountedIn(recording) {
  assert.doesNotMatch(recording.screen, /The choir has stopped/);
  for (const time of [-4, -3, -2, -1].map(beat => recording.seen.start + 540 * beat)) {
    // The player's own bell may still be ringing under it.
    const rise = loudness(recording, time - 24, time + 40) - loudness(recording, time - 80, time - 24);
    assert.ok(rise > 0.2, `there's no tap at ${time}`);
  }
}

test("a first Space that takes a second and a half brings the count-in and the tune", async () => {
  const presses = yourPart.map(time => time - due(0));
  const stall = { length: 1500, holdsFrame: true };
  const recording = await chromium.record(fair, {}, beginSlowly, stall, presses, 540 * 93);
  assertCountedIn(recording);
  assert.match(recording.screen, /You rang 6 of your 6 notes, with no stray rings/);
  assert.equal(JSON.parse(recording.seen.diary).entries[0].stars, 3);
});

// The count-in's first tap is sent at 340 ms, and is due at 1040.
const stalls = [0, 40, 320, 1000].flatMap((at, row) =>
  [760, 840, 1500, 6000].map((length, column) => ({
    at,
    length,
    holdsFrame: (row + column) % 2 === 0,
    isImpatient: length === 6000,
  })),
);

for (const [order, stall] of stalls.entries()) {
  const device = [{}, { latency: 240 }, { warmUp: 600 }][order % 3];
  test(`a stall before the count-in costs nothing: ${JSON.stringify({ ...stall, ...device })}`, async () => {
    const recording = await chromium.record(fair, device, beginSlowly, stall, [], 540 * 3);
    assertCountedIn(recording);
    const { start, diary } = recording.seen;
    assertHeard(recording, start - 540, startingAt(start, choirsPart.slice(0, 3)));
    assert.equal(diary, undefined);
  });
}

for (const beat of [-4, -2, 2]) {
  test(`a long freeze from beat ${beat} still stops the choir`, async () => {
    const recording = await chromium.record(fair, {}, async (studio, frozenAt) => {
      studio.press("Space");
      await studio.waitUntil(frozenAt);
      await studio.freezeUntil(frozenAt + 900);
      await studio.waitUntil(frozenAt + 980);
    }, due(beat));
    assert.match(recording.screen, /The choir has stopped/);
  });
}

test("an example that's slow to answer is played from its first note", async () => {
  const recording = await chromium.record("/", {}, async studio => {
    studio.click("A phrase repeats");
    await studio.holdFrameUntil(1500);
    await studio.waitUntil(3200);
  });
  assert.deepEqual(strikes(recording).map(strike => strike.bell), [2, 3, 4]);
});
