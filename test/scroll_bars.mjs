#!/usr/bin/env node
// Shows the scroll bars that the other scripts hide. One that comes and goes would move the keys.
import assert from "node:assert/strict";
import { test } from "node:test";
import { withTab } from "./browser.mjs";
import { windows } from "./sizes.mjs";

const upright = [[320, 640], [390, 750], [390, 1000], [639, 900], [640, 900], [1080, 1920]];

// These go from a new duet to the next one.
const moments = {
  "his bow": (tab) => tab.run(() => play([4, 2, 0], [300, 300, 0]).then(() => wait(1300))),
  "his first note": (tab) => tab.wait(600),
  "his question": (tab) => tab.wait(10_000),
  "the finale": (tab) => tab.click("Finale", 100),
  "the curtain call": (tab) => tab.wait(10_000),
  "a long list": (tab) =>
    tab.run(async () => {
      for (let i = 0; i < 30; i++) await play([i % 8], [100]).then(() => wait(2000));
    }),
  "the dialog": (tab) => tab.click("Start over", 500),
  "the new duet": (tab) => tab.click("New duet", 500),
};

// Names each window and moment in which a key wasn't as it was before the first tap.
async function movesInDuet(tab, sizes) {
  async function measure() {
    const places = [];
    for (const [width, height] of sizes) {
      await tab.resize(width, height);
      places.push(await tab.run(() => {
        scrollTo(0, 0);
        return placesOfKeys();
      }));
    }

    return places;
  }

  await tab.load();
  const atFirst = await measure();
  const moves = [];
  for (const [moment, reach] of Object.entries(moments)) {
    await reach(tab);
    for (const [i, places] of (await measure()).entries()) {
      if (places !== atFirst[i]) moves.push(`${sizes[i].join(" by ")}, at ${moment}`);
    }
  }

  assert.ok(await tab.run(() => document.querySelector(".history") === null));
  return moves;
}

await withTab(async (tab) => {
  await tab.send("Emulation.setScrollbarsHidden", { hidden: false });

  await test("a scroll bar takes up room here", async () => {
    await tab.resize(568, 320);
    await tab.load();
    assert.ok(await tab.run(() => document.documentElement.clientWidth < innerWidth));
  });

  for (const [width, height] of [[1280, 800], [1366, 657], [1920, 1080], [768, 1024]]) {
    await test(`at ${width} by ${height}, no key moves or changes its size`, async () => {
      assert.deepEqual(await movesInDuet(tab, [[width, height]]), []);
    });
  }

  await test("in any window, no key moves or changes its size", async () => {
    assert.deepEqual(await movesInDuet(tab, [...windows, ...upright]), []);
  });
});
