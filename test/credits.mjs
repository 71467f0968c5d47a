#!/usr/bin/env node
// Measures a credit's mark and its longer comment, with the numbered keys and their ribbon.
import assert from "node:assert/strict";
import { test } from "node:test";
import { withTab } from "./browser.mjs";
import { evenly, playOut } from "./phrases.mjs";
import { faultsAtEverySize } from "./sizes.mjs";

const sols = Array(10).fill(4);

// In each duet the last phrase earns a credit, and leaves a question open.
const duets = {
  "the longest comment": [
    ...Array(9).fill(evenly([3], 80)),
    evenly(sols, 300),
    evenly([...sols, 0], 300),
  ],
  "the narrowest mark, among the lowest notes": [
    evenly([0, 0, 1], 300),
    [[0, 0, 1, 0, 5, 0, 7, 3, 0], [80, 80, 80, 1000, 1000, 1000, 1000, 1000, 1000]],
  ],
  "the widest mark": [evenly([2, 3, 1], 300), evenly([1, 2, 0], 1000)],
};

await withTab(async (tab) => {
  for (const [name, phrases] of Object.entries(duets)) {
    await test(`${name} is clear and in sight`, async () => {
      await tab.load();
      for (const phrase of phrases) await playOut(tab, phrase);
      assert.equal(await tab.run(() => all(".credit, .invitation").length), 2);
      assert.deepEqual(await faultsAtEverySize(tab), []);
    });
  }
});
