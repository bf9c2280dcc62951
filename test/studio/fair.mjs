// What the listening scripts expect to hear.
import assert from "node:assert/strict";
import { strikes } from "./ear.mjs";

// The tune that the page's tests play, with a hex digit for each pitch and a dot for each rest.
export const fair = "/?level=fair&tune=1";
export const score = `210.110. 234.334. 345.445. 456.556. 789.a98. 89a.ba9. 876.567.
  35421.1. 31245.5. 42356.6. 210.110.`.replace(/\s/g, "");
export const yourBell = 6;

// When a beat is due, in milliseconds from the ring that begins the tune. One frame, a second's
// breath and four beats of count-in come first.
export const due = beat => 40 + 1000 + 540 * (4 + beat);

const melody = [...score].flatMap((mark, beat) =>
  mark === "." ? [] : [{ bell: parseInt(mark, 16), time: due(beat) }],
);
export const choirsPart = melody.filter(note => note.bell !== yourBell);
export const yourPart = melody.filter(note => note.bell === yourBell).map(note => note.time);
export const closingChord = [0, 2, 4, 7].map(bell => ({ bell, time: due(88) }));

// These notes of the tune, if its first beat falls at `start`.
export const startingAt = (start, notes) =>
  notes.map(note => ({ ...note, time: note.time - due(0) + start }));

// The ear places most strikes within 5 ms, but a bell that's still ringing only within 30. A press
// may be out by 216.
const tolerance = 40;

// These bells, and no others, were struck from this time on.
export function assertHeard(recording, from, notes) {
  const heard = strikes(recording).filter(strike => strike.time >= from);
  const without = (these, those) => these.filter(
    a => !those.some(b => a.bell === b.bell && Math.abs(a.time - b.time) <= tolerance),
  );
  assert.deepEqual(
    { unheard: without(notes, heard), unwanted: without(heard, notes) },
    { unheard: [], unwanted: [] },
  );
}

// A scene that rings at these times, and listens until `end`.
export async function ringAndListen(studio, times, end) {
  await studio.ringAt(times);
  await studio.waitUntil(end);
}
