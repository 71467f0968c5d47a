#!/usr/bin/env node
// Plays on a page that's too busy to hear each key at once. Times are in milliseconds.
import assert from "node:assert/strict";
import { test } from "node:test";
import { withTab } from "./browser.mjs";

await withTab(async (tab) => {
  await test("he spots a repeat in the first phrase, though the sound is slow to start", async () => {
    await tab.load();
    const comment = await tab.run(async () => {
      slowNotes([300]);
      for (const [i, key] of [4, 2, 4, 2, 1, 0].entries()) {
        await wait(200 * i - performance.now());
        keyDown(key, { at: 200 * i });
        keyUp(key, { at: 200 * i });
      }
      await wait(2000);
      return document.querySelector(".comment span").textContent;
    });

    assert.equal(
      comment,
      "He echoes “sol mi” 1, 2 and 3 steps lower. He heard you play that shape twice.",
    );
  });
});
