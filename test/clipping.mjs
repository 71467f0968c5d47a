#!/usr/bin/env node
// Strikes all eight keys on the real synthesizer, and looks for a sample that's too large.
import assert from "node:assert/strict";
import { test } from "node:test";
import { withTab } from "./browser.mjs";

// Times are in milliseconds. A lone note comes `after` before the chord, since a browser's limiter
// holds its very first sound down, whatever its settings.
const ways = {
  "at once": { after: 1000, chords: 1, length: 100, strum: 0 },
  "over his reply": { after: 2100, chords: 1, length: 100, strum: 0 },
  "in a quick strum": { after: 1000, chords: 1, length: 100, strum: 3 },
  "again and again": { after: 1000, chords: 12, length: 125, strum: 0 },
  "as fast as two hands can": { after: 1000, chords: 12, length: 80, strum: 0 },
};

async function peakOfChords(mood, sampleRate, { after, chords, length, strum }) {
  const keys = [0, 1, 2, 3, 4, 5, 6, 7];
  findButton(mood).click();
  const sound = await record(3500, async () => {
    await play([1], [100]);
    await wait(after);
    for (let chord = 0; chord < chords; chord++) {
      for (const key of keys) {
        keyDown(key);
        await wait(strum);
      }
      await wait(length);
      keys.forEach(keyUp);
    }
  }, sampleRate);
  return sound.peak();
}

await withTab(async (tab) => {
  for (const [name, way] of Object.entries(ways)) {
    await test(`eight keys that are struck ${name} are loud, but don't clip`, async (context) => {
      for (const mood of ["Sunny", "Wistful", "Mysterious"]) {
        for (const sampleRate of [44100, 48000]) {
          await tab.load();
          const peak = await tab.run(peakOfChords, mood, sampleRate, way);
          const report = `${mood} at ${sampleRate} Hz peaks at ${peak.toFixed(2)}`;
          assert.ok(0.4 < peak && peak < 0.95, report);
          context.diagnostic(report);
        }
      }
    });
  }
});
