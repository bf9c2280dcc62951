#!/usr/bin/env node
// Freezes the built page for just so long, which the page's own tests can't do.
import assert from "node:assert/strict";
import { after, test } from "node:test";
import { startChromium } from "./studio/chromium.mjs";
import { due, fair, yourPart } from "./studio/fair.mjs";

const chromium = await startChromium(process.env.SITE);
after(() => chromium.stop());

const lastNote = due(86);
const perfect = /You rang 6 of your 6 notes, with no stray rings/;

// Plays every note, and then freezes. Returns the stars that were kept.
async function freezeAtEnd(studio, presses, frozenAt, length) {
  for (const time of [0, ...presses]) {
    await studio.waitUntil(time);
    studio.press("Space");
  }
  await studio.waitUntil(frozenAt);
  await studio.freezeUntil(frozenAt + length);
  await studio.waitUntil(frozenAt + length + 80);
  return JSON.parse(localStorage.diary).entries[0].stars;
}

test("a long freeze that begins just after the last note gives the score", async () => {
  const recording = await chromium.record(fair, {}, freezeAtEnd, yourPart, lastNote + 100, 900);
  assert.match(recording.screen, perfect);
  assert.equal(recording.seen, 3);
});

test("a long freeze that begins just before the last note gives none", async () => {
  const recording = await chromium.record(fair, {}, freezeAtEnd, yourPart, lastNote - 100, 900);
  assert.match(recording.screen, /The choir has stopped/);
  assert.equal(recording.seen, 0);
});
