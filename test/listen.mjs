#!/usr/bin/env node
// Listens to the built page. The page's own tests stop at the Speaker port, so these cover what's
// behind it. They're in JavaScript since a Stet test's own lines can't reach Web Audio.
import assert from "node:assert/strict";
import { after, test } from "node:test";
import { startChromium } from "./studio/chromium.mjs";
import { bellHertz, loudness, strength, strikes } from "./studio/ear.mjs";
import {
  assertHeard, choirsPart, due, fair, ringAndListen, startingAt, yourBell,
} from "./studio/fair.mjs";

const chromium = await startChromium(process.env.SITE);
after(() => chromium.stop());

test("a screen reader's click makes one press, which is judged at its own moment", async () => {
  const clicks = [due(26) - 200, due(30) + 200];
  const recording = await chromium.record(fair, {}, async (studio, clicks) => {
    studio.press("Space");
    for (const time of clicks) {
      await studio.waitUntil(time);
      studio.click("Ring");
    }

    // The last click's light isn't drawn until its handler has returned.
    await studio.waitUntil(clicks.at(-1) + 40);
    const count = selector => document.querySelectorAll(selector).length;
    return { rung: count(".rung"), strays: count(".stray") };
  }, clicks);
  assert.deepEqual(recording.seen, { rung: 2, strays: 0 });
});

const firstPhrase = choirsPart.filter(note => note.time < due(8));

for (const [kind, device] of [
  ["on a device that's slow to start", { warmUp: 600 }],
  ["in a browser that doesn't tell its latency", { tellsLatency: false }],
]) {
  test(`the choir is on the beat ${kind}`, async () => {
    const recording = await chromium.record(fair, device, ringAndListen, [0], due(7));
    assertHeard(recording, due(-2), firstPhrase);
  });
}

test("a freeze that's too short to stop the choir doesn't move a note", async () => {
  const recording = await chromium.record(fair, {}, async (studio, frozenAt, end) => {
    studio.press("Space");
    await studio.waitUntil(frozenAt);
    await studio.freezeUntil(frozenAt + 640);
    await studio.waitUntil(end);
  }, due(2) - 200, due(7));
  assertHeard(recording, due(-4), firstPhrase);
});

test("a short freeze doesn't move a note on slow headphones either", async () => {
  const recording = await chromium.record(fair, { latency: 240 }, async (studio, frozenAt, end) => {
    studio.press("Space");
    await studio.waitUntil(frozenAt);
    await studio.freezeUntil(frozenAt + 760);
    await studio.waitUntil(end);
  }, due(2) - 720, due(7));
  assertHeard(recording, due(-2), firstPhrase);
});

test("the page's first example keeps its rhythm on a device that's slow to start", async () => {
  const recording = await chromium.record("/", { warmUp: 600 }, async studio => {
    studio.click("A phrase repeats");
    await studio.waitUntil(2200);
  });
  const [first] = strikes(recording);
  assertHeard(recording, 0, [2, 3, 4].map((bell, beat) => ({ bell, time: first.time + 500 * beat })));
});

// Begins a tune, and has something go wrong after its first note. Returns when that note was due.
async function playThrough(studio, { freeze, isInterrupted }) {
  studio.press("Space");
  const start = await studio.findFirstBeat();

  // With no latency, the third note is just about to be sent.
  await studio.waitUntil(start + 340);
  if (freeze) await studio.freezeUntil(studio.now() + freeze);
  if (isInterrupted) studio.interrupt();
  await studio.waitUntil(start + 20 + 7 * 540);
  return start;
}

for (const device of [
  {},
  { latency: 240, warmUp: 5000 },
  { latency: 2000, warmUp: 5000, tellsWarmUp: false },
]) {
  for (const mishap of [
    { freeze: 640 },
    { freeze: 760, mayStop: true },
    { isInterrupted: true, mayStop: true },
  ]) {
    const kind = JSON.stringify({ ...device, ...mishap });
    test(`each note is heard on the beat that's shown, until the choir stops: ${kind}`, async () => {
      const recording = await chromium.record(fair, device, playThrough, mishap);
      const start = recording.seen;
      const notes = startingAt(start, firstPhrase);
      const heard = strikes(recording).filter(strike => strike.bell !== yourBell);
      const hasStopped = recording.screen.includes("The choir has stopped.");
      assert.ok(mishap.mayStop || !hasStopped, "the choir stopped for no reason");
      assert.doesNotMatch(recording.screen, /Waiting for your sound/);
      assertHeard(recording, start - 1000, hasStopped ? notes.slice(0, heard.length || 1) : notes);
    });
  }
}

test("an example is heard from the page's first click, and another takes over from it", async () => {
  const recording = await chromium.record("/", {}, async studio => {
    studio.click("A phrase repeats");
    await studio.waitUntil(1000);
    studio.click("It reaches your bell");
    await studio.waitUntil(2600);
  });

  // An example begins after one frame and a quarter of a second.
  const notes = [[2, 290], [3, 790], [3, 1290], [4, 1790], [5, 2290]];
  assertHeard(recording, 0, notes.map(([bell, time]) => ({ bell, time })));
});

// The choir waits for the device, so this checks that it can tell when a real one has started.
test("the choir begins on Chromium's own device, in real time", async () => {
  const hasBegun = await chromium.run(fair, async () => {
    for (let tries = 0; tries < 600 && !document.querySelector(".light"); tries++) {
      // A busy machine may freeze the page, which stops the choir.
      const bell = document.querySelector(".controls button");
      if (bell?.textContent === "Ring to begin") bell.click();
      await new Promise(wake => setTimeout(wake, 100));
    }
    return document.querySelector(".light") !== null;
  });
  assert.ok(hasBegun);
});

test("the count-in is four taps, on the beat", async () => {
  const recording = await chromium.record(fair, {}, ringAndListen, [0], due(0));
  for (const time of [-4, -3, -2, -1].map(due)) {
    assert.ok(loudness(recording, time - 200, time) < 0.05, `it isn't quiet before ${time}`);
    assert.ok(loudness(recording, time, time + 20) > 0.2, `there's no tap at ${time}`);
  }
});

// By now one bell and the hum are sounding, and the next two bells have been sent ahead.
const stopTime = due(0) + 440;

for (const way of ["Escape", "Levels"]) {
  test(`${way} silences the choir, with the notes that were sent ahead`, async () => {
    const recording = await chromium.record(fair, {}, async (studio, way, stopTime) => {
      studio.press("Space");
      await studio.waitUntil(stopTime);
      if (way === "Escape") studio.press(way);
      else studio.click(way);
      await studio.waitUntil(stopTime + 3000);
    }, way, stopTime);
    assertHeard(recording, due(-4), [choirsPart[0]]);
    assert.ok(loudness(recording, stopTime + 200, stopTime + 1400) < 0.015, "it's more than an echo");
    assert.ok(loudness(recording, stopTime + 1400, stopTime + 3000) < 0.0001, "it doesn't die away");
  });
}

test("a choir that was stopped starts again from the top, without its old notes", async () => {
  const restart = stopTime + 40;
  const recording = await chromium.record(fair, {}, async (studio, stopTime, restart, end) => {
    studio.press("Space");
    await studio.waitUntil(stopTime);
    studio.press("Escape");
    await studio.waitUntil(restart);
    studio.press("Space");
    await studio.waitUntil(end);
  }, stopTime, restart, restart + due(7));
  assertHeard(recording, due(-4), [
    choirsPart[0],
    { bell: yourBell, time: restart },
    ...firstPhrase.map(note => ({ ...note, time: restart + note.time })),
  ]);
});

test("stopping the choir lets your own bell ring on", async () => {
  const recording = await chromium.record(fair, {}, async (studio, stopTime) => {
    studio.press("Space");
    await studio.waitUntil(stopTime);
    studio.press("Space");
    studio.press("Escape");
    await studio.waitUntil(stopTime + 400);
  }, stopTime);
  assert.ok(strength(recording, bellHertz[yourBell], stopTime + 200, stopTime + 400) > 0.08);
});
