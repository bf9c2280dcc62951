#!/usr/bin/env node
// Plays the built page in a browser that lacks something, which a test tab always has.
import assert from "node:assert/strict";
import { after, test } from "node:test";
import { startChromium } from "./studio/chromium.mjs";
import { due, fair, yourPart } from "./studio/fair.mjs";

const chromium = await startChromium(process.env.SITE);
after(() => chromium.stop());

test("in a browser with no Web Audio, the tune is played in silence and earns its stars", async () => {
  const presses = yourPart.map(time => time - due(0));
  const recording = await chromium.record(fair, { hasWebAudio: false }, async (studio, presses) => {
    studio.press("Space");
    const start = await studio.findFirstBeat();
    await studio.ringAt(presses.map(time => start + time));
    await studio.waitUntil(start + 540 * 93);
    const score = document.body.innerText;
    studio.click("Levels");
    await studio.waitUntil(studio.now() + 200);
    return { score, stars: document.querySelectorAll(".levels li:nth-child(3) .earned").length };
  }, presses);
  assert.match(recording.seen.score, /You rang 6 of your 6 notes, with no stray rings\./);
  assert.equal(recording.seen.stars, 3);
});

test("if the browser won't copy a link, the notice points to the address bar", async () => {
  const { seen } = await chromium.record(fair, {}, async (studio, end) => {
    navigator.clipboard.writeText = () => Promise.reject(new DOMException("", "NotAllowedError"));
    document.execCommand = () => false;
    studio.press("Space");
    await studio.waitUntil(end);
    studio.click("Copy a link");
    await studio.waitUntil(end + 200);
    return document.querySelector(".toast").innerText;
  }, due(93));
  assert.match(seen, /This browser wouldn’t copy it\. The address bar has the same link\./);
});
