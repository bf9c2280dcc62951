#!/usr/bin/env node
// The page's own tests run with no scrollbars. Here one takes up room, as on most desktops.
import assert from "node:assert/strict";
import { after, test } from "node:test";
import { startChromium } from "./studio/chromium.mjs";
import { due, fair } from "./studio/fair.mjs";

const chromium = await startChromium(process.env.SITE);
after(() => chromium.stop());

test("the bell stays put as a run begins, though the sheet music's scrollbar goes", async () => {
  const { seen } = await chromium.record(fair, { longestRecording: 90_000 }, async (studio, end) => {
    const look = () => ({
      bell: document.querySelector("#bell").getBoundingClientRect().toJSON(),
      scrolls: document.documentElement.scrollHeight > innerHeight,
    });
    studio.press("Space");
    await studio.waitUntil(end);
    studio.click("Drill my mistakes");
    await studio.waitUntil(end + 40);
    studio.press("Space");
    await studio.waitUntil(end + 28_000);
    const between = look();
    studio.press("Space");
    await studio.waitUntil(end + 29_000);
    return { between, during: look() };
  }, due(93));
  assert.deepEqual([seen.between.scrolls, seen.during.scrolls], [true, false]);
  assert.deepEqual(seen.during.bell, seen.between.bell);
});
