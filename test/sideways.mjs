#!/usr/bin/env node
// Looks at windows that are wider than they're tall, where the whole duet has to be in sight.
import assert from "node:assert/strict";
import { test } from "node:test";
import { withTab } from "./browser.mjs";

// These have phones' sizes, and both sides of each size at which the layout changes.
const widths = [568, 600, 639, 640, 667, 740, 844, 932, 1023, 1024, 1366, 2560];
const heights = [320, 340, 360, 390, 430, 477, 478, 489, 490, 504, 505, 516, 517, 567, 700, 1000];
const windows = widths.flatMap((width) =>
  heights.filter((height) => height < width).map((height) => [width, height]));

// Each has its keys, and their lengths in milliseconds. They're played as one duet, so the third
// gets the lowest reply, and by the last the cap and the wig are on the floor.
const evenly = (keys, length) => [keys, keys.map(() => length)];
const phrases = [
  evenly([7, 6, 7, 6, 5], 300),
  evenly([7], 80),
  evenly([0, 0, 0, 0, 1], 200),
  [[4, 4, 4, 4, 4], [100, 200, 400, 800, 300]],
  [[6, 5, 6, 5, 7, 0, 3, 3, 1], [80, 80, 80, 80, 1000, 1000, 1000, 1000, 1000]],
  [[0, 3, 1, 5, 4], [80, 1000, 1000, 1000, 1000]],
  [[4, 4, 4, 4, 0], [100, 200, 400, 800, 300]],
  evenly(Array.from({ length: 30 }, (_, i) => (i * i + (i >> 2)) % 8), 1400),
];

function faultsIn(font) {
  document.documentElement.style.setProperty("--font-heading", `"${font}"`);
  for (const animation of document.getAnimations()) animation.finish();

  // The browser's box for a group that's bent is far too large, so a figure goes by its shapes.
  function boxOf(element) {
    if (!element.matches(".figure")) return element.getBoundingClientRect();
    const shapes = [...element.querySelectorAll(":not(g)")].map(boxOf).filter((box) => box.width);
    const edge = (pick, side) => pick(...shapes.map((shape) => shape[side]));
    const [left, top] = [edge(Math.min, "left"), edge(Math.min, "top")];
    return new DOMRect(left, top, edge(Math.max, "right") - left, edge(Math.max, "bottom") - top);
  }

  const boxesOf = (selector) =>
    [...document.querySelectorAll(selector)]
      .map((element) => Object.assign(boxOf(element), { selector }))
      .filter((box) => box.width > 0);
  const overlap = (a, b) =>
    a.left < b.right && b.left < a.right && a.top < b.bottom && b.top < a.bottom;
  const isInside = (a, b) =>
    b.left <= a.left && a.right <= b.right && b.top <= a.top && a.bottom <= b.bottom;

  const screen = new DOMRect(0, 0, innerWidth, innerHeight);
  const [stage, paper] = boxesOf(".stage, .score");
  const onStage = [".figure"];
  const onPaper = [".note span", ".bracket span", ".home-line span", ".bar-line span"];

  // Where the stage has moved aside, the words that moved with it have to fit too.
  if (stage.right <= paper.left) {
    onStage.push("h1", ".remark");
    onPaper.push(".comment > *");
  }

  const faults = [];
  const drawn = boxesOf(".bracket");
  if (!drawn.every((bracket) => isInside(bracket, screen))) faults.push("a bracket is out of sight");
  const frames = [[screen, [".piano-key", ".invitation"]], [stage, onStage], [paper, onPaper]];
  for (const [frame, selectors] of frames) {
    for (const box of selectors.flatMap(boxesOf)) {
      if (!isInside(box, screen) || !isInside(box, frame)) faults.push(`${box.selector} is cut off`);
      const covered = drawn.find((other) => overlap(box, other));
      if (covered) faults.push(`${box.selector} overlaps ${covered.selector}`);
      drawn.push(box);
    }
  }

  const keys = boxesOf(".piano-key").filter((key) => key.width >= 44 && key.height >= 44);
  const figures = boxesOf(".figure").filter((figure) => figure.height >= 40);
  if (keys.length !== 8) faults.push("a key is too small");
  if (!boxesOf(".piano-key > *").every((mark) => keys.some((key) => isInside(mark, key)))) {
    faults.push("a key's marks don't fit on it");
  }
  if (figures.length !== 2) faults.push("a figure is too small");
  return faults;
}

await withTab(async (tab) => {
  await test("in any wide window, the figures, the score and the keys are all in sight", async () => {
    const faults = new Set();
    await tab.load();
    for (const [keys, lengths] of phrases) {
      await tab.run((keys, lengths) => play(keys, lengths).then(() => wait(40_000)), keys, lengths);
      for (const [width, height] of windows) {
        await tab.resize(width, height);
        for (const font of ["Liberation Serif", "DejaVu Serif"]) {
          for (const fault of await tab.run(faultsIn, font)) {
            faults.add(`${width} by ${height}, in ${font}: ${fault}`);
          }
        }
      }
    }

    assert.ok(faults.size === 0, [...faults].join("\n"));
  });
});
