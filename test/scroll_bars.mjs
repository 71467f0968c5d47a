#!/usr/bin/env node
// Shows the scroll bars that the other scripts hide. One that comes and goes would move the keys.
import assert from "node:assert/strict";
import { test } from "node:test";
import { withTab } from "./browser.mjs";

// This goes from a new duet to the next one, and names each point at which a key had moved.
async function movesInDuet() {
  const all = (selector) => [...document.querySelectorAll(selector)];
  const places = () => JSON.stringify(all(".piano-key").map((key) => key.getBoundingClientRect()));
  const atFirst = places();
  const moves = [];

  async function look(when, time) {
    await wait(time);
    scrollTo(0, 0);
    if (places() !== atFirst) moves.push(when);
  }

  const click = (label) => all("button").find((button) => button.textContent === label).click();
  await play([4, 2, 0], [300, 300, 0]);
  await look("his bow", 1300);
  await look("his first note", 600);
  await look("his question", 10_000);
  click("Finale");
  await look("the finale", 100);
  await look("the curtain call", 10_000);
  click("Start over");
  await look("the dialog", 500);
  click("New duet");
  await look("the new duet", 500);
  if (all(".history").length > 0) throw new Error("the duet didn't start over");
  return moves;
}

await withTab(async (tab) => {
  await tab.send("Emulation.setScrollbarsHidden", { hidden: false });

  await test("a scroll bar takes up room here", async () => {
    await tab.resize(568, 320);
    await tab.load();
    assert.ok(await tab.run(() => document.documentElement.clientWidth < innerWidth));
  });

  for (const [width, height] of [[1280, 800], [1366, 657], [1920, 1080], [768, 1024]]) {
    await test(`at ${width} by ${height}, no key moves or changes its size`, async () => {
      await tab.resize(width, height);
      await tab.load();
      assert.deepEqual(await tab.run(movesInDuet), []);
    });
  }
});
