#!/usr/bin/env node
// Asks for a context menu on everything in the page. One that opens may take a key's release.
import assert from "node:assert/strict";
import { test } from "node:test";
import { withTab } from "./browser.mjs";

async function faultsWithMenus(hasDialog) {
  const keys = all(".piano-key");
  const event = { bubbles: true, cancelable: true };
  await play([4, 2], [300, 300]);
  await wait(10_000);
  if (hasDialog) findButton("Start over").click();
  await wait(0);

  const faults = new Set();
  let asked = 0;
  for (const element of all(hasDialog ? "dialog, dialog *" : "html, body, body *")) {
    keyDown(2);
    send(keys[4], new KeyboardEvent("keydown", { ...event, key: "Enter", code: "Enter" }));
    send(keys[5], new PointerEvent("pointerdown", { ...event, pointerId: 1, pointerType: "mouse" }));
    send(keys[6], new PointerEvent("pointerdown", { ...event, pointerId: 2, pointerType: "touch" }));
    await wait(200);
    if (!element.isConnected) continue; // His reply leaves the score as a key goes down.

    const state = () => [all(".piano-key.down").length, all(".history li").length];
    const [held, exchanges] = state();
    const opens = send(element, new PointerEvent("contextmenu", event));
    asked++;
    await wait(1900);

    const name = `<${element.localName} class="${element.classList}">`;
    const expected = opens ? [0, exchanges + 1] : [held, exchanges];
    if (held < 3) faults.add(`the keys weren't held for ${name}`);
    if (opens === keys.some((key) => key.contains(element))) faults.add(`${name} opens: ${opens}`);
    if (`${state()}` !== `${expected}`) faults.add(`${name} ${opens ? "sticks" : "lets go"}`);
  }

  return { asked, faults: [...faults] };
}

await withTab(async (tab) => {
  for (const place of ["page", "dialog"]) {
    await test(`anywhere in the ${place}, every key is let go just if a menu opens`, async () => {
      await tab.load();
      const { asked, faults } = await tab.run(faultsWithMenus, place === "dialog");
      assert.ok(asked >= 5);
      assert.deepEqual(faults, []);
    });
  }
});
