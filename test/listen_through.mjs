#!/usr/bin/env node
// Listens to whole tunes and a drill's run. With these, listen.mjs would take over a minute.
import assert from "node:assert/strict";
import { after, test } from "node:test";
import { startChromium } from "./studio/chromium.mjs";
import { bellHertz, peak, strength } from "./studio/ear.mjs";
import {
  assertHeard, choirsPart, closingChord, due, fair, ringAndListen, score, yourBell, yourPart,
} from "./studio/fair.mjs";

const chromium = await startChromium(process.env.SITE);
after(() => chromium.stop());

test("the choir sounds each of its notes on the beat, and never your pitch", async () => {
  const recording = await chromium.record(fair, {}, ringAndListen, [0], due(93));
  assertHeard(recording, due(-4), [...choirsPart, ...closingChord]);
  assert.ok(recording.ears.every(samples => peak(samples) < 1), "it clips");

  // A bell measures about 0.15 over a beat, and the hum, which is two octaves down, about 0.05.
  for (let beat = 0; beat < 92; beat++) {
    for (const hertz of [1, 2, 4].map(divisor => bellHertz[yourBell] / divisor)) {
      const level = strength(recording, hertz, due(beat), due(beat + 1));
      assert.ok(level < 0.002, `beat ${beat} has ${level} of ${hertz} Hz`);
    }
  }
  assert.ok(strength(recording, bellHertz[0] / 4, due(1), due(2)) > 0.02, "nobody hums the C");
});

test("on slow headphones, a press on the beat that's heard earns its note", async () => {
  // This is more than a press may be out by.
  const latency = 240;
  const presses = [0, ...yourPart];
  const recording = await chromium.record(fair, { latency }, ringAndListen, presses, due(93));
  const rung = yourPart.map(time => ({ bell: yourBell, time: time + latency }));
  assertHeard(recording, due(-4), [...choirsPart, ...rung, ...closingChord]);
  assert.match(recording.screen, /You rang 6 of your 6 notes, with no stray rings/);
});

test("a drill's slow run is heard on its own beat, with your pitch only where you ring", async () => {
  // The drill is opened once the score is out. Its first run is phrases 2, 3 and 4.
  const opened = 56_000;
  const slowly = beat => opened + 40 + 1000 + 810 * (4 + beat);
  const notes = [...score.slice(8, 32)].flatMap((mark, beat) =>
    mark === "." ? [] : [{ bell: parseInt(mark, 16), time: slowly(beat) }],
  );
  const presses = notes.filter(note => note.bell === yourBell).map(note => note.time);
  const device = { longestRecording: 90_000 };
  const recording = await chromium.record(fair, device, async (studio, opened, presses, end) => {
    studio.press("Space");
    await studio.waitUntil(opened);
    studio.click("Drill my mistakes");
    await studio.ringAt([opened, ...presses]);
    await studio.waitUntil(end);
  }, opened, presses, slowly(28));
  assertHeard(recording, slowly(-4), notes);
  assert.match(recording.screen, /run was clean\.\s+Phrase 4, at full speed/);
});
