#!/usr/bin/env node
// Freezes the built page for just so long, which the page's own tests can't do.
import assert from "node:assert/strict";
import { after, test } from "node:test";
import { startChromium } from "./studio/chromium.mjs";
import { due, fair, yourPart } from "./studio/fair.mjs";

const chromium = await startChromium(process.env.SITE);
after(() => chromium.stop());

const lastNote = due(86);

// Plays every note, and then has things go wrong. Returns the stars that were kept.
async function playUntil(studio, presses, time, { freeze = 0, key, isInterrupted }) {
  await studio.ringAt([0, ...presses]);
  await studio.waitUntil(time);
  if (freeze) await studio.freezeUntil(time + freeze);
  if (key) studio.press(key);
  if (isInterrupted) studio.interrupt();
  await studio.waitUntil(time + freeze + 80);
  return JSON.parse(localStorage.diary).entries[0].stars;
}

// Each of these stops the choir, and begins this long after the last note. A freeze of 760 ms does
// so only if it holds back a beat, and a key that's pressed in a freeze is heard before any frame.
for (const [delay, mishap] of [
  [-100, { freeze: 900 }],
  [0, { freeze: 900 }],
  [100, { freeze: 900 }],
  [-600, { freeze: 9000 }],
  [600, { freeze: 9000 }],
  [-200, { freeze: 760 }],
  [360, { freeze: 760 }],
  [-100, { freeze: 900, key: "Escape" }],
  [100, { freeze: 900, key: "Escape" }],
  [-100, { isInterrupted: true }],
  [0, { isInterrupted: true }],
]) {
  const isScored = delay >= 0;
  const kind = `${JSON.stringify(mishap)} at ${delay} ms from the last note`;
  test(`${kind} gives ${isScored ? "the" : "no"} score`, async () => {
    const { screen, seen } = await chromium.record(
      fair, {}, playUntil, yourPart, lastNote + delay, mishap,
    );
    assert.match(screen, isScored ? /6 of your 6 notes, with no stray/ : /The choir has stopped/);
    assert.equal(seen, isScored ? 3 : 0);
  });
}
