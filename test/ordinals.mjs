#!/usr/bin/env node
// Measures 1st, 2nd and 3rd on the keys, for each of his four questions.
import assert from "node:assert/strict";
import { test } from "node:test";
import { withTab } from "./browser.mjs";
import { faultsOfWords } from "./layout.mjs";
import { evenly, playOut } from "./phrases.mjs";

// Each ends at home.
const phrases = [evenly([4, 2, 0], 700), evenly([2, 3, 4, 2, 1, 0], 800), evenly([0]), evenly([0])];

// A key's name is at its full size again from 640 wide.
const screens = [[568, 320], [640, 320], [844, 390], [320, 640], [1280, 800]];

// The narrowest fonts for a key's name and its marks, and the widest.
const fontPairs = [["Liberation Serif", "Liberation Sans"], ["DejaVu Serif", "DejaVu Sans"]];

function useFonts(heading, body) {
  useFont(heading);
  for (const key of all(".piano-key")) key.style.fontFamily = `"${body}"`;
}

function faultsOfOrdinals() {
  const ordinals = all(".order");
  const marks = all(".piano-key > *, .invitation");
  const words = ordinals.map((ordinal) => ordinal.textContent).sort().join(" ");
  const faults = words === "1st 2nd 3rd" ? [] : [`the keys say “${words}”`];
  for (const ordinal of ordinals) {
    const key = ordinal.parentElement;
    const letters = new Range();
    letters.selectNodeContents(ordinal);
    const shown = [...key.children].map(boxOf).filter((box) => box.width > 0);
    const others = marks.filter((mark) => mark !== ordinal).map(boxOf);
    const checks = {
      "is too small": parseFloat(getComputedStyle(ordinal).fontSize) >= 13,
      "spills from its badge": isInside(boxOf(letters), boxOf(ordinal)),
      "doesn't fit on its key": shown.every((box) => isInside(box, boxOf(key))),
      "covers something": !others.some((box) => overlap(box, boxOf(ordinal))),
    };
    for (const [fault, holds] of Object.entries(checks)) {
      if (!holds) faults.push(`${ordinal.textContent} on ${key.ariaLabel} ${fault}`);
    }
  }

  return faults;
}

// The numbers are Chromium's. A touch screen's keys have no letters.
for (const [device, pointer] of [["a mouse", 4], ["a touch screen", 2]]) {
  await withTab(async (tab) => {
    for (const [width, height] of screens) {
      await test(`with ${device} at ${width} by ${height}, each fits and no key moves`, async () => {
        await tab.resize(width, height);
        for (const [heading, body] of fontPairs) {
          await tab.load();
          await tab.run(useFonts, heading, body);
          const places = await tab.run(() => placesOfKeys());
          for (const phrase of phrases) {
            await playOut(tab, phrase);
            assert.deepEqual(await tab.run(faultsOfOrdinals), [], heading);
            assert.deepEqual(await tab.run(faultsOfWords, heading), [], heading);
            assert.equal(await tab.run(() => placesOfKeys()), places);
          }
        }
      });
    }
  }, [`--blink-settings=primaryPointerType=${pointer}`]);
}
