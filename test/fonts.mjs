#!/usr/bin/env node
// Measures the score's words in several fonts, since the page uses whichever its visitor has.
import assert from "node:assert/strict";
import { test } from "node:test";
import { withTab } from "./browser.mjs";

// These run from narrow to very wide. The first two have the widths of Times and Arial.
const fonts = ["Liberation Serif", "Liberation Sans", "DejaVu Serif Condensed", "DejaVu Serif"];

// Each is about 3% wider than the last, so a bracket is caught just as it gets its long label.
const widths = [639, 640, 1023, 1024];
for (let width = 320; width < 1250; width = Math.round(width * 1.03)) widths.push(width);

const evenly = (keys, length) => [keys, keys.map(() => length)];
const ramble = [0, 0, 1, 3, 6, 2, 7, 1, 5, 0, 7, 5, 7, 6, 7, 6];

// Each has its keys, and their lengths in milliseconds.
const phrases = [
  // The narrowest echoes, before each kind of ending.
  evenly([3], 80),
  evenly([4, 2], 80),
  evenly([2, 7], 80),
  evenly([7, 0, 7, 0, 7], 80),
  evenly([0, 7, 0, 7, 3], 80),
  // Everyday tunes.
  evenly([0, 0, 4, 4, 5, 5, 4], 300),
  evenly([0, 1, 2, 0, 0, 1, 2, 0], 300),
  evenly([0, 1, 2, 0, 1, 2, 4], 300),
  evenly([5, 6, 7], 200),
  // A quick ending, after slow echoes that are higher than it.
  ...[2, 4, 7].map((last) => [[0, 3, 1, 5, last], [80, 1000, 1000, 1000, 1000]]),
  // A quick pair at each end of a phrase, and then beside a much wider playing of itself.
  [[6, 5, 6, 5, 7, 0, 3, 3, 1], [80, 80, 80, 80, 1000, 1000, 1000, 1000, 1000]],
  evenly(ramble, 80),
  [[4, 2, 4, 2, 3], [110, 1000, 80, 80, 1000]],
  // The longest advice.
  ...[0, 4].map((last) => [[4, 4, 4, 4, last], [100, 200, 400, 800, 300]]),
];

function isInstalled(font) {
  const pen = document.createElement("canvas").getContext("2d");
  const widthIn = (family) => {
    pen.font = `100px ${family}`;
    return pen.measureText("new question").width;
  };
  return widthIn(`"${font}", monospace`) !== widthIn("monospace");
}

function faultsIn(font) {
  document.querySelector(".score").style.setProperty("--font-heading", `"${font}"`);
  const boxesOf = (selector) =>
    [...document.querySelectorAll(selector)]
      .map((element) => Object.assign(element.getBoundingClientRect(), { element }))
      .filter((box) => box.width > 0);
  const overlap = (a, b) =>
    a.left < b.right && b.left < a.right && a.top < b.bottom && b.top < a.bottom;
  const isInside = (a, b) =>
    b.left <= a.left && a.right <= b.right && b.top <= a.top && a.bottom <= b.bottom;

  const [paper] = boxesOf(".score");
  const drawn = boxesOf(".bracket, .note span");
  const faults = [];
  for (const words of boxesOf(".bracket span, .comment > *")) {
    const text = words.element.textContent;
    if (!isInside(words, paper)) faults.push(`“${text}” is off the paper`);
    if (drawn.some((other) => overlap(words, other))) faults.push(`“${text}” overlaps something`);
    drawn.push(words);
  }

  const labeled = ".score > .staff .bracket:not(.role-motif)";
  const labels = boxesOf(`${labeled} span`).length;
  if (labels < 4 || labels !== boxesOf(labeled).length) faults.push("a label is missing");
  return faults;
}

await withTab(async (tab) => {
  await test("in any of the fonts, every label is clear and all words are on the paper", async () => {
    for (const font of fonts) assert.ok(await tab.run(isInstalled, font), `${font} is missing`);

    const faults = [];
    for (const [keys, lengths] of phrases) {
      await tab.load();
      await tab.run((keys, lengths) => play(keys, lengths).then(() => wait(30_000)), keys, lengths);
      for (const width of widths) {
        await tab.resize(width, width < 360 ? 560 : 800);
        await Promise.all(fonts.map(async (font) => {
          const found = await tab.run(faultsIn, font);
          faults.push(...found.map((fault) => `${font}, keys ${keys}: ${fault} at ${width} wide`));
        }));
      }
    }

    assert.ok(faults.length === 0, faults.join("\n"));
  });
});
