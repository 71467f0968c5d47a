#!/usr/bin/env node
// Looks at the keys on several devices. One that moves is missed, or slips from under a mouse.
import assert from "node:assert/strict";
import { test } from "node:test";
import { withTab } from "./browser.mjs";

const screens = [
  [320, 700], [360, 740], [390, 800], [639, 900], [640, 900],
  [568, 320], [667, 320], [844, 390], [1366, 900],
];

// This presses every key, and lasts until he has made every remark.
async function faultsInDuet(font) {
  useFont(font);
  const atFirst = placesOfKeys();
  const faults = new Set();

  async function lookAfter(time) {
    await wait(time);
    const words = document.querySelector(".remark").textContent;
    const [stage, remark] = boxesOf(".stage, .remark");
    if (placesOfKeys() !== atFirst) faults.add(`a key has moved at “${words}”`);
    if (remark.left < stage.left || remark.right > stage.right || remark.top < stage.top) {
      faults.add(`“${words}” is cut off`);
    }
  }

  for (let exchange = 0; exchange < 14; exchange++) {
    keyDown(exchange % 8);
    await lookAfter(100);
    keyUp(exchange % 8);
    await lookAfter(2000);
    const isInterrupted = exchange === 12;
    if (!isInterrupted) await lookAfter(10_000);
  }

  document.querySelector(".history li button").click();
  await lookAfter(100);
  return [...faults];
}

await withTab(async (tab) => {
  for (const font of ["Liberation Serif", "DejaVu Serif"]) {
    for (const [width, height] of screens) {
      await test(`no key moves or shrinks, in ${font} at ${width} by ${height}`, async () => {
        await tab.resize(width, height);
        await tab.load();
        assert.deepEqual(await tab.run(faultsInDuet, font), []);
      });
    }
  }
});

// The numbers are Chromium's, for the kinds of pointer and of hovering.
const devices = [
  { name: "a mouse", pointer: 4, hover: 2, letters: "ASDFGHJK" },
  { name: "only a keyboard", pointer: 1, hover: 1, letters: "ASDFGHJK" },
  { name: "a touch screen", pointer: 2, hover: 1, letters: "" },
];

for (const { name, pointer, hover, letters } of devices) {
  await test(`with ${name}, the keys show ${letters || "no letters"}`, () =>
    withTab(async (tab) => {
      await tab.load();
      const shown = await tab.run(() => document.querySelector(".keyboard").innerText);
      assert.equal(shown.replace(/[^A-Z]/g, ""), letters);
    }, [`--blink-settings=primaryPointerType=${pointer},primaryHoverType=${hover}`]));
}
