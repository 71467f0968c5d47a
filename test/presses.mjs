#!/usr/bin/env node
// Presses the keys with a finger, a mouse and a screen reader. One press has to be one note.
import assert from "node:assert/strict";
import { test } from "node:test";
import { withTab } from "./browser.mjs";
import { findKey, readDuet, sendMouse, sendTouch } from "./hands.mjs";

const [lowDo, mi, sol] = [0, 2, 4];

// The browser sends a touch's click a little after it lifts.
async function touch(tab, place, roll = 0) {
  await sendTouch(tab, "touchStart", place);
  if (roll !== 0) await sendTouch(tab, "touchMove", { x: place.x + roll, y: place.y });
  await sendTouch(tab, "touchEnd");
  await tab.run(() => nextFrame().then(nextFrame));
}

// A capital presses the left or the right button, and a small letter lets it go.
async function useButtons(tab, place, letters) {
  let down = [];
  for (const letter of letters) {
    const button = "Ll".includes(letter) ? "left" : "right";
    const isPress = "LR".includes(letter);
    down = isPress ? [...down, button] : down.filter((other) => other !== button);
    await sendMouse(tab, isPress ? "mousePressed" : "mouseReleased", place, button, down);
    await tab.wait(100);
  }
}

const clickUnpressed = (tab, key) =>
  tab.run((key) => document.querySelectorAll(".piano-key")[key].click(), key);

async function hearOut(tab) {
  await tab.wait(10_000);
  const { phrase, harp, exchanges } = await tab.run(readDuet);
  return { phrase, notes: harp.length, exchanges };
}

await withTab(async (tab) => {
  await tab.send("Emulation.setTouchEmulationEnabled", { enabled: true });
  await tab.resize(844, 390);

  await test("a touch that rolls from the edge of do toward re plays only do", async () => {
    await tab.load();
    for (const key of [sol, mi]) {
      await touch(tab, await findKey(tab, key));
      await tab.wait(300);
    }

    const { right, y } = await findKey(tab, lowDo);
    await touch(tab, { x: right + 1, y }, 8);
    assert.deepEqual(await hearOut(tab), { phrase: "sol mi do", notes: 3, exchanges: 1 });
    const { headline } = await tab.run(readDuet);
    assert.equal(headline, "You came home, so he leaves a question on sol.");
  });

  await test("two quick touches are two notes", async () => {
    await tab.load();
    await touch(tab, await findKey(tab, mi));
    await tab.wait(150);
    await touch(tab, await findKey(tab, mi));
    assert.deepEqual(await hearOut(tab), { phrase: "mi mi", notes: 2, exchanges: 1 });
  });
});

await withTab(async (tab) => {
  await tab.resize(1280, 800);

  await test("the right button adds no note to the left one's", async () => {
    await tab.load();
    await useButtons(tab, await findKey(tab, mi), "LRlr");
    assert.deepEqual(await hearOut(tab), { phrase: "mi", notes: 1, exchanges: 1 });
  });

  await test("a screen reader's clicks are a phrase", async () => {
    await tab.load();
    for (const key of [sol, mi, lowDo]) {
      await clickUnpressed(tab, key);
      await tab.wait(300);
    }

    assert.deepEqual(await hearOut(tab), { phrase: "sol mi do", notes: 3, exchanges: 1 });
  });
});
