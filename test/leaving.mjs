#!/usr/bin/env node
// Leaves the page with a key down. It never hears that key's release, and he could wait forever.
import assert from "node:assert/strict";
import { test } from "node:test";
import { withTab } from "./browser.mjs";
import { readDuet, sendDigit, tapDigits } from "./hands.mjs";

const elsewhere = "data:text/html,Elsewhere";

await withTab(async (tab) => {
  await test("after Back and Forward, no key is down and he answers the next phrase", async () => {
    await tab.visit(elsewhere);
    await tab.load();
    await sendDigit(tab, "keyDown", 3);
    await tab.go(-1);
    await sendDigit(tab, "keyUp", 3);
    await tab.go(1);

    // The harp's note shows that the browser kept the page, and didn't load it again.
    const { down, harp } = await tab.run(readDuet);
    assert.deepEqual({ down, harp }, { down: [], harp: [0] });
    await tab.wait(10_000);
    const before = await tab.run(readDuet);
    assert.equal(before.phrase, "mi");
    assert.equal(before.exchanges, 1);

    await tapDigits(tab, [5, 4, 2]);
    await tab.wait(12_000);
    const after = await tab.run(readDuet);
    assert.equal(after.clarinet[before.clarinet.length] - after.harp.at(-1), 1900);
    assert.equal(after.phrase, "sol fa re");
    assert.equal(after.headline, "You stopped on re, so he brings it home.");
  });
});
