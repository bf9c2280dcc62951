#!/usr/bin/env node
// Listens to the built page. The page's own tests stop at the Speaker port, so these cover what's
// behind it. They're in JavaScript since a Stet test's own lines can't reach Web Audio.
import assert from "node:assert/strict";
import { after, test } from "node:test";
import { startChromium } from "./studio/chromium.mjs";
import { bellHertz, peak, strength, strikes } from "./studio/ear.mjs";

const chromium = await startChromium(process.env.SITE);
after(() => chromium.stop());

// The tune that the page's tests play, with a hex digit for each pitch and a dot for each rest.
const fair = "/?level=fair&tune=1";
const score = `210.110. 234.334. 345.445. 456.556. 789.a98. 89a.ba9. 876.567.
  35421.1. 31245.5. 42356.6. 210.110.`.replace(/\s/g, "");
const yourBell = 6;

// When a beat is due, in milliseconds from the ring that begins the tune. One frame, a second's
// breath and four beats of count-in come first.
const due = beat => 40 + 1000 + 540 * (4 + beat);

const melody = [...score].flatMap((mark, beat) =>
  mark === "." ? [] : [{ bell: parseInt(mark, 16), time: due(beat) }],
);
const choirsPart = melody.filter(note => note.bell !== yourBell);
const closingChord = [0, 2, 4, 7].map(bell => ({ bell, time: due(88) }));

// The ear places most strikes within 5 ms, but a bell that's still ringing only within 30. A press
// may be out by 216.
const tolerance = 40;

// These bells, and no others, were struck from this time on.
function assertHeard(recording, from, notes) {
  const heard = strikes(recording).filter(strike => strike.time >= from);
  const without = (these, those) => these.filter(
    a => !those.some(b => a.bell === b.bell && Math.abs(a.time - b.time) <= tolerance),
  );
  assert.deepEqual(
    { unheard: without(notes, heard), unwanted: without(heard, notes) },
    { unheard: [], unwanted: [] },
  );
}

async function ringAt(studio, times, end) {
  for (const time of times) {
    await studio.waitUntil(time);
    studio.press("Space");
  }
  await studio.waitUntil(end);
}

test("the choir sounds each of its notes on the beat, and never your pitch", async () => {
  const recording = await chromium.record(fair, {}, ringAt, [0], due(93));
  assertHeard(recording, due(-4), [...choirsPart, ...closingChord]);
  assert.ok(recording.ears.every(samples => peak(samples) < 1), "it clips");

  // A bell measures about 0.15 over a beat, and the hum, which is two octaves down, about 0.05.
  for (let beat = 0; beat < 92; beat++) {
    for (const hertz of [1, 2, 4].map(divisor => bellHertz[yourBell] / divisor)) {
      const level = strength(recording, hertz, due(beat), due(beat + 1));
      assert.ok(level < 0.002, `beat ${beat} has ${level} of ${hertz} Hz`);
    }
  }
  assert.ok(strength(recording, bellHertz[0] / 4, due(1), due(2)) > 0.02, "nobody hums the C");
});
