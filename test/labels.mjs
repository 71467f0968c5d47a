#!/usr/bin/env node
// Measures the foot of the score, where the lowest notes, “You”, “Maestro” and the comment meet.
import assert from "node:assert/strict";
import { test } from "node:test";
import { withTab } from "./browser.mjs";
import { faultsOfSight, faultsOfWords } from "./layout.mjs";
import { evenly, playOut } from "./phrases.mjs";
import { faultsAtEverySize, fonts } from "./sizes.mjs";

// This asks more than `overlap` does, since a note may not even meet a label's edge.
function coveredLabels() {
  finishAnimations();
  const meet = (a, b) =>
    a.left <= b.right && b.left <= a.right && a.top <= b.bottom && b.top <= a.bottom;
  const notes = boxesOf(".note span");
  const covered = boxesOf(".bar-line span").filter((label) => notes.some((note) => meet(note, label)));
  return covered.map((label) => label.element.textContent);
}

await withTab(async (tab) => {
  for (const [width, height] of [[568, 320], [844, 390], [320, 640], [1280, 800]]) {
    await test(`at ${width} by ${height}, a finale from the low do covers no label`, async () => {
      await tab.resize(width, height);
      for (const keys of [[0, 2, 0], [0, 1, 2, 1, 0], [0]]) {
        await tab.load();
        await playOut(tab, evenly(keys));
        await tab.click("Finale", 50);
        const drop = await tab.run(() => document.querySelector(".role-echo .long").textContent);
        assert.equal(drop, "7 steps lower");

        // This sees each note as it sounds, and then the curtain call.
        for (const time of [...Array(2 * keys.length - 1).fill(300), 10_000, 0]) {
          assert.deepEqual(await tab.run(coveredLabels), []);
          if (width > height) assert.deepEqual(await tab.run(faultsOfSight, fonts[0]), []);
          await tab.wait(time);
        }

        assert.ok(await tab.run(() => document.querySelector(".curtain-call") !== null));
      }
    });
  }

  // Five long notes fill his side, so no note can be lower than this row or beyond its ends.
  await test("at any size, every label is clear of a whole row of the lowest note", async () => {
    await tab.load();
    await playOut(tab, evenly([0, 0, 0, 0, 0], 1000));
    await tab.click("Finale", 30_000);
    assert.deepEqual(await faultsAtEverySize(tab), []);
  });

  await test("in a wide font at 1024 by 600, the advice stays on the paper", async () => {
    await tab.resize(1024, 600);
    await tab.load();
    await playOut(tab, evenly([4, 2, 0]));
    assert.deepEqual(await tab.run(faultsOfWords, "DejaVu Serif"), []);
  });

  await test("at any size, the longest advice is clear and on the paper", async () => {
    await tab.load();
    await playOut(tab, [[4, 4, 4, 4, 0], [100, 200, 400, 800, 300]]);
    assert.deepEqual(await faultsAtEverySize(tab), []);

    // From these sizes up, a wide font is at its full size.
    for (const [width, height] of [[1152, 490], [1024, 752]]) {
      await tab.resize(width, height);
      assert.deepEqual(await tab.run(faultsOfWords, "DejaVu Serif"), []);
    }
  });
});
