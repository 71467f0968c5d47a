#!/usr/bin/env node
// Looks at windows that are wider than they're tall, where the whole duet has to be in sight.
import assert from "node:assert/strict";
import { test } from "node:test";
import { withTab } from "./browser.mjs";
import { faultsOfSight } from "./layout.mjs";
import { evenly, playOut } from "./phrases.mjs";
import { windows } from "./sizes.mjs";

// These are played as one duet, so the third gets the lowest reply, and by the last the cap and the
// wig are on the floor.
const phrases = [
  evenly([7, 6, 7, 6, 5], 300),
  evenly([7], 80),
  evenly([0, 0, 0, 0, 1], 200),
  [[4, 4, 4, 4, 4], [100, 200, 400, 800, 300]],
  [[6, 5, 6, 5, 7, 0, 3, 3, 1], [80, 80, 80, 80, 1000, 1000, 1000, 1000, 1000]],
  [[0, 3, 1, 5, 4], [80, 1000, 1000, 1000, 1000]],
  [[4, 4, 4, 4, 0], [100, 200, 400, 800, 300]],
  evenly(Array.from({ length: 30 }, (_, i) => (i * i + (i >> 2)) % 8), 1400),
];

await withTab(async (tab) => {
  await test("in any wide window, the figures, the score and the keys are all in sight", async () => {
    const faults = new Set();
    await tab.load();
    for (const phrase of phrases) {
      await playOut(tab, phrase);
      for (const [width, height] of windows) {
        await tab.resize(width, height);
        for (const font of ["Liberation Serif", "DejaVu Serif"]) {
          for (const fault of await tab.run(faultsOfSight, font)) {
            faults.add(`${width} by ${height}, in ${font}: ${fault}`);
          }
        }
      }
    }

    assert.ok(faults.size === 0, [...faults].join("\n"));
  });
});
