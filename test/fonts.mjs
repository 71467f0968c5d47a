#!/usr/bin/env node
// Measures the score's words in several fonts, since the page uses whichever its visitor has.
import assert from "node:assert/strict";
import { test } from "node:test";
import { withTab } from "./browser.mjs";
import { faultsOfWords } from "./layout.mjs";
import { evenly, playOut } from "./phrases.mjs";
import { fonts, widths } from "./sizes.mjs";

const ramble = [0, 0, 1, 3, 6, 2, 7, 1, 5, 0, 7, 5, 7, 6, 7, 6];

const phrases = [
  // The narrowest echoes, before each kind of ending.
  evenly([3], 80),
  evenly([4, 2], 80),
  evenly([2, 7], 80),
  evenly([7, 0, 7, 0, 7], 80),
  evenly([0, 7, 0, 7, 3], 80),
  // Everyday tunes.
  evenly([0, 0, 4, 4, 5, 5, 4], 300),
  evenly([0, 1, 2, 0, 0, 1, 2, 0], 300),
  evenly([0, 1, 2, 0, 1, 2, 4], 300),
  evenly([5, 6, 7], 200),
  // A quick ending, after one or two slow echoes that are higher than it.
  ...[2, 4, 7].map((last) => [[0, 3, 1, 5, last], [80, 1000, 1000, 1000, 1000]]),
  ...[2, 4, 7].map((last) => [[0, 3, 1, 5, last], [80, 600, 600, 600, 600]]),
  // The narrowest single echo, and the highest.
  evenly([7], 2000),
  evenly([4, 2, 5, 7, 6, 1], 700),
  // A quick pair at each end of a phrase, and then beside a much wider playing of itself.
  [[6, 5, 6, 5, 7, 0, 3, 3, 1], [80, 80, 80, 80, 1000, 1000, 1000, 1000, 1000]],
  evenly(ramble, 80),
  [[4, 2, 4, 2, 3], [110, 1000, 80, 80, 1000]],
  // The longest advice.
  ...[0, 4].map((last) => [[4, 4, 4, 4, last], [100, 200, 400, 800, 300]]),
];

function isInstalled(font) {
  const pen = document.createElement("canvas").getContext("2d");
  const widthIn = (family) => {
    pen.font = `100px ${family}`;
    return pen.measureText("new question").width;
  };
  return widthIn(`"${font}", monospace`) !== widthIn("monospace");
}

await withTab(async (tab) => {
  await test("in any of the fonts, every label is clear and all words are on the paper", async () => {
    for (const font of fonts) assert.ok(await tab.run(isInstalled, font), `${font} is missing`);

    const faults = [];
    for (const phrase of phrases) {
      await tab.load();
      await playOut(tab, phrase);
      for (const width of widths) {
        await tab.resize(width, width < 360 ? 560 : 800);
        await Promise.all(fonts.map(async (font) => {
          const found = await tab.run(faultsOfWords, font);
          faults.push(...found.map((fault) => `${font}, keys ${phrase[0]}: ${fault} at ${width} wide`));
        }));
      }
    }

    assert.ok(faults.length === 0, faults.join("\n"));
  });
});
