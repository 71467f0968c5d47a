#!/usr/bin/env node
// Presses the keys with a finger, a mouse and a screen reader. One press has to be one note.
import assert from "node:assert/strict";
import { test } from "node:test";
import { withTab } from "./browser.mjs";
import { findKey, readDuet, sendKey, sendMouse, sendTouch } from "./hands.mjs";
import { lowDo, mi, sol } from "./phrases.mjs";

// The browser sends a touch's click a little after it lifts.
async function touch(tab, place, roll = 0) {
  await sendTouch(tab, "touchStart", place);
  if (roll !== 0) await sendTouch(tab, "touchMove", { x: place.x + roll, y: place.y });
  await sendTouch(tab, "touchEnd");
  await tab.run(() => nextFrame().then(nextFrame));
}

// A capital presses the left or the right button, and a small letter lets it go.
async function useButtons(tab, place, letters, { down = [], afterEach = () => {} } = {}) {
  for (const letter of letters) {
    const button = "Ll".includes(letter) ? "left" : "right";
    const isPress = "LR".includes(letter);
    down = isPress ? [...down, button] : down.filter((other) => other !== button);
    await sendMouse(tab, isPress ? "mousePressed" : "mouseReleased", place, button, down);
    await tab.wait(100);
    await afterEach(down);
  }
}

const clickUnpressed = (tab, key) =>
  tab.run((key) => all(".piano-key")[key].click(), key);

async function hearOut(tab) {
  await tab.wait(10_000);
  const { phrase, harp, exchanges } = await tab.run(readDuet);
  return { phrase, notes: harp.length, exchanges };
}

// Every way to press and release the two buttons in so many moves, which ends with both up.
function waysToUseButtons(moves, left = false, right = false) {
  if (moves === 0) return left || right ? [] : [""];
  return [
    ...waysToUseButtons(moves - 1, !left, right).map((rest) => (left ? "l" : "L") + rest),
    ...waysToUseButtons(moves - 1, left, !right).map((rest) => (right ? "r" : "R") + rest),
  ];
}

await withTab(async (tab) => {
  await tab.send("Emulation.setTouchEmulationEnabled", { enabled: true });
  await tab.resize(844, 390);

  await test("a touch that rolls from the edge of do toward re plays only do", async () => {
    await tab.load();
    for (const key of [sol, mi]) {
      await touch(tab, await findKey(tab, key));
      await tab.wait(300);
    }

    const { right, y } = await findKey(tab, lowDo);
    await touch(tab, { x: right + 1, y }, 8);
    assert.deepEqual(await hearOut(tab), { phrase: "sol mi do", notes: 3, exchanges: 1 });
    const { headline } = await tab.run(readDuet);
    assert.equal(headline, "You came home, so he leaves a question on sol.");
  });

  await test("two quick touches are two notes", async () => {
    await tab.load();
    await touch(tab, await findKey(tab, mi));
    await tab.wait(150);
    await touch(tab, await findKey(tab, mi));
    assert.deepEqual(await hearOut(tab), { phrase: "mi mi", notes: 2, exchanges: 1 });
  });

  await test("a screen reader's click is a note, however soon after a touch", async () => {
    for (const key of [mi, sol]) {
      for (const roll of [0, 30]) { // A touch that rolls this far gets no click of its own.
        await tab.load();
        await touch(tab, await findKey(tab, mi), roll);
        await clickUnpressed(tab, key);
        assert.equal((await hearOut(tab)).phrase, key === mi ? "mi mi" : "mi sol");
      }
    }
  });

  for (const [width, height] of [[844, 390], [390, 750], [1024, 768]]) {
    await test(`at ${width} by ${height}, any touch between two keys is one note`, async () => {
      await tab.resize(width, height);
      const faults = [];
      for (let key = 0; key < 7; key++) {
        await tab.load();
        const [{ right, y }, { left }] = [await findKey(tab, key), await findKey(tab, key + 1)];
        let heard = 0;
        for (let x = Math.floor(right); x <= Math.ceil(left); x++) {
          for (const roll of [-8, 0, 8]) {
            await touch(tab, { x, y }, roll);
            await tab.wait(300);
            const { harp, down } = await tab.run(readDuet);
            const notes = harp.length - heard;
            if (notes !== 1) faults.push(`${notes} notes at ${x}, rolling ${roll}`);
            if (down.length > 0) faults.push(`${down} sticks at ${x}, rolling ${roll}`);
            heard = harp.length;
          }
        }
      }

      assert.deepEqual(faults, []);
    });
  }
});

await withTab(async (tab) => {
  await tab.resize(1280, 800);

  await test("the right button adds no note to the left one's", async () => {
    await tab.load();
    await useButtons(tab, await findKey(tab, mi), "LRlr");
    assert.deepEqual(await hearOut(tab), { phrase: "mi", notes: 1, exchanges: 1 });
  });

  await test("a note sounds as the left button goes down, and is held until it comes up", async () => {
    const faults = new Set();
    for (const letters of waysToUseButtons(6)) {
      await tab.load();
      let [presses, wasHeld] = [0, false];
      async function afterEach(buttons) {
        const isHeld = buttons.includes("left");
        if (isHeld && !wasHeld) presses++;
        wasHeld = isHeld;
        const { harp, down } = await tab.run(readDuet);
        if (harp.length !== presses || `${down}` !== (isHeld ? "mi" : "")) faults.add(letters);
      }

      await useButtons(tab, await findKey(tab, mi), letters, { afterEach });
    }

    assert.deepEqual([...faults], []);
  });

  await test("a mouse that slides off a key and back plays no second note", async () => {
    for (const letters of ["l", "Rlr", "Rrl"]) {
      await tab.load();
      const place = await findKey(tab, mi);
      await useButtons(tab, place, "L");
      await sendMouse(tab, "mouseMoved", await findKey(tab, sol), "left", ["left"]);
      await sendMouse(tab, "mouseMoved", place, "left", ["left"]);
      await useButtons(tab, place, letters, { down: ["left"] });
      assert.deepEqual(await hearOut(tab), { phrase: "mi", notes: 1, exchanges: 1 }, letters);
    }
  });

  await test("three taps of a pen are three notes", async () => {
    await tab.load();
    const place = await findKey(tab, mi);
    for (let tap = 0; tap < 3; tap++) {
      await sendMouse(tab, "mousePressed", place, "left", ["left"], "pen");
      await sendMouse(tab, "mouseReleased", place, "left", [], "pen");
      await tab.wait(300);
    }

    assert.deepEqual(await hearOut(tab), { phrase: "mi mi mi", notes: 3, exchanges: 1 });
    assert.equal((await tab.run(readDuet)).reply, "re re re do do do ti ti ti re do");
  });

  await test("the middle button plays nothing", async () => {
    await tab.load();
    const place = await findKey(tab, mi);
    for (const [type, buttons] of [["mousePressed", ["middle"]], ["mouseReleased", []]]) {
      await sendMouse(tab, type, place, "middle", buttons);
      const { harp, down, remark } = await tab.run(readDuet);
      assert.deepEqual({ harp, down, remark }, { harp: [], down: [], remark: "After you." });
    }
  });

  await test("a key that a mouse and a digit both hold is down until both let go", async () => {
    await tab.load();
    const place = await findKey(tab, mi);
    await sendMouse(tab, "mousePressed", place, "left", ["left"]);
    await tab.wait(300);
    await sendKey(tab, "keyDown", mi);
    await tab.wait(300);
    await sendMouse(tab, "mouseReleased", place, "left", []);
    await tab.wait(5000);
    const { harp, down, remark } = await tab.run(readDuet);
    assert.deepEqual({ harp, down, remark }, { harp: [0, 300], down: ["mi"], remark: "I am all ears." });

    await sendKey(tab, "keyUp", mi);
    await tab.wait(10_000);
    const { clarinet, reply } = await tab.run(readDuet);
    assert.deepEqual([clarinet[0], reply], [5600 + 1900, "re re ti do"]);
  });

  await test("a screen reader's clicks are a phrase", async () => {
    await tab.load();
    for (const key of [sol, mi, lowDo]) {
      await clickUnpressed(tab, key);
      await tab.wait(300);
    }

    assert.deepEqual(await hearOut(tab), { phrase: "sol mi do", notes: 3, exchanges: 1 });
  });
});
