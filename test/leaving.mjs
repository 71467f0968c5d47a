#!/usr/bin/env node
// Leaves the page with a key down. It never hears that key's release, and he could wait forever.
import assert from "node:assert/strict";
import { test } from "node:test";
import { withTab } from "./browser.mjs";
import { findKey, readDuet, sendKey, sendMouse, sendTouch, tapKeys } from "./hands.mjs";
import { fa, mi, re, sol } from "./phrases.mjs";

const elsewhere = "data:text/html,Elsewhere";

await withTab(async (tab) => {
  await test("after Back and Forward, no key is down and he answers the next phrase", async () => {
    await tab.visit(elsewhere);
    await tab.load();
    await sendKey(tab, "keyDown", mi);
    await tab.go(-1);
    await sendKey(tab, "keyUp", mi);
    await tab.go(1);

    // The harp's note shows that the browser kept the page, and didn't load it again.
    const { down, harp } = await tab.run(readDuet);
    assert.deepEqual({ down, harp }, { down: [], harp: [0] });
    await tab.wait(10_000);
    const before = await tab.run(readDuet);
    assert.equal(before.phrase, "mi");
    assert.equal(before.exchanges, 1);

    await tapKeys(tab, [sol, fa, re]);
    await tab.wait(12_000);
    const after = await tab.run(readDuet);
    assert.equal(after.clarinet[before.clarinet.length] - after.harp.at(-1), 1900);
    assert.equal(after.phrase, "sol fa re");
    assert.equal(after.headline, "You stopped on re, so he brings it home.");
  });
});

// Each holds mi, and never lets it go.
const holds = {
  "a digit": (tab) => sendKey(tab, "keyDown", mi),
  async Enter(tab) {
    await tab.run((key) => all(".piano-key")[key].focus(), mi);
    await tab.send("Input.dispatchKeyEvent", { type: "keyDown", code: "Enter", key: "Enter" });
  },
  "a mouse": async (tab) => sendMouse(tab, "mousePressed", await findKey(tab, mi), "left", ["left"]),
  "a finger": async (tab) => sendTouch(tab, "touchStart", await findKey(tab, mi)),
};

// Each leaves the page, and comes back to it.
const trips = {
  "Back": (tab) => tab.go(-1).then(() => tab.go(1)),
  "another address": (tab) => tab.visit(elsewhere).then(() => tab.go(-1)),
  async "another tab"(tab) {
    await tab.send("Target.createTarget", { url: elsewhere });
    await tab.send("Page.bringToFront");
  },
  async "a minimized window"(tab) {
    const { windowId } = await tab.send("Browser.getWindowForTarget");
    for (const windowState of ["minimized", "normal"]) {
      await tab.send("Browser.setWindowBounds", { windowId, bounds: { windowState } });
    }
  },
  async "a phone's sleep"(tab) {
    for (const state of ["frozen", "active"]) await tab.send("Page.setWebLifecycleState", { state });
  },
};

for (const [trip, leave] of Object.entries(trips)) {
  for (const [holder, hold] of Object.entries(holds)) {
    await test(`after ${trip}, ${holder} holds no key, and he answers its note`, () =>
      withTab(async (tab) => {
        await tab.resize(1280, 800);
        await tab.visit(elsewhere);
        await tab.load();
        await hold(tab);
        assert.deepEqual((await tab.run(readDuet)).down, ["mi"]);
        await leave(tab);
        assert.deepEqual((await tab.run(readDuet)).down, []);
        await tab.wait(1900);
        const { phrase, harp, clarinet } = await tab.run(readDuet);
        assert.deepEqual({ phrase, harp, clarinet }, { phrase: "mi", harp: [0], clarinet: [1900] });
      }));
  }
}
