#!/usr/bin/env node
// Measures a finale and its curtain call, and a whole duet that leads up to one.
import assert from "node:assert/strict";
import { test } from "node:test";
import { withTab } from "./browser.mjs";
import { faultsOfSight, faultsOfWords } from "./layout.mjs";
import { evenly, playOut } from "./phrases.mjs";
import { faultsAtEverySize, fonts } from "./sizes.mjs";

function tapFinale() {
  const button = findButton("Finale");
  button.scrollIntoView();
  button.click();
}

const duets = {
  "the narrowest pair": Array(10).fill(evenly([7], 80)),
  "the widest pair, from the highest note to the lowest": [evenly([7, 3, 5, 7, 0], 1000)],
};

// The first two take up his question, without a repeat and with one. The third has four themes, so
// its finale leaves one out.
const wholeDuets = [
  [[4, 2, 0], [2, 3, 4, 2, 1, 0]],
  [[4, 2, 0], [2, 3, 4, 7, 6, 7, 6, 5]],
  [[0, 2, 4], [7, 6, 5], [0, 3, 1], [4, 4, 2], [5, 5, 3, 1]],
];

// The keys' places on the page, and whatever is wrong with their numbers or with the stage.
function lookAtKeys() {
  const [stage] = boxesOf(".stage");
  return {
    places: placesOfKeys(scrollY),
    isClear: !anyOverlap(boxesOf(".piano-key > *, .invitation, .comment > *")),
    isStageInView: stage.top >= 0 && stage.bottom <= innerHeight,
  };
}

await withTab(async (tab) => {
  for (const [name, phrases] of Object.entries(duets)) {
    await test(`at a curtain call, ${name} is clear and in sight`, async () => {
      await tab.load();
      for (const phrase of phrases) await playOut(tab, phrase);
      await tab.run(tapFinale);
      await tab.run(() => wait(30_000).then(() => scrollTo(0, 0)));
      assert.ok(await tab.run(() => document.querySelector(".curtain-call") !== null));
      assert.deepEqual(await faultsAtEverySize(tab), []);
    });
  }

  for (const [width, height] of [[568, 320], [844, 390], [320, 640], [1280, 800]]) {
    await test(`at ${width} by ${height}, nothing is covered and no key moves`, async () => {
      await tab.resize(width, height);
      for (const phrases of wholeDuets) {
        await tab.load();
        const { places } = await tab.run(lookAtKeys);
        async function look() {
          assert.deepEqual(await tab.run(faultsOfWords, fonts[0]), []);
          if (width > height) assert.deepEqual(await tab.run(faultsOfSight, fonts[0]), []);
          assert.deepEqual(await tab.run(lookAtKeys), { places, isClear: true, isStageInView: true });
        }

        for (const keys of phrases) {
          await playOut(tab, evenly(keys));
          await look();
        }

        // This sees each pair, and then the curtain call.
        await tab.run(tapFinale);
        for (const time of [100, 1800, 1800, 10_000]) {
          await tab.wait(time);
          await look();
        }
      }
    });
  }
});
