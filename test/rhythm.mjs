#!/usr/bin/env node
// Plays on a page that's too busy to hear each key at once. Times are in milliseconds.
import assert from "node:assert/strict";
import { test } from "node:test";
import { withTab } from "./browser.mjs";

// The same numbers are drawn on every run.
let seed = 1;
const below = (limit) => (seed = (seed * 48271) % 2147483647) % limit;
const drawDelays = (count) => Array.from({ length: count }, () => below(500));

// Each note is held for `held`, and followed by a `rest`.
async function playPhrase(way, notes, delays) {
  const button = (key) => all(".piano-key")[key];
  const onButton = (Kind, type, details) => (key, { at }) =>
    send(button(key), new Kind(type, { ...details, bubbles: true }), at);
  const enter = { key: "Enter", code: "Enter" };
  const [down, up] = {
    digits: [keyDown, keyUp],
    Enter: [onButton(KeyboardEvent, "keydown", enter), onButton(KeyboardEvent, "keyup", enter)],
    "a pointer": [onButton(PointerEvent, "pointerdown"), onButton(PointerEvent, "pointerup")],
    "a slide": [onButton(PointerEvent, "pointerdown"), onButton(PointerEvent, "pointerleave")],
    "a screen reader": [onButton(PointerEvent, "click"), () => {}],
  }[way];

  slowNotes(delays);
  let at = 0;
  for (const { key, held, rest } of notes) {
    for (const [step, length] of [[down, held], [up, rest]]) {
      await wait(at - performance.now());
      step(key, { at });
      at += length;
    }
  }
  await wait(30_000);
}

async function playIdea(delays) {
  slowNotes(delays);
  findButton("Show me how").click();
  await wait(30_000);
}

// A note's style has its degree and its length.
const readScore = () =>
  all(".score > .staff .note").map((note) => `${note.className} ${note.style.cssText}`);

await withTab(async (tab) => {
  await test("he spots a repeat in the first phrase, though the sound is slow to start", async () => {
    await tab.load();
    const comment = await tab.run(async () => {
      slowNotes([300]);
      for (const [i, key] of [4, 2, 4, 2, 1, 0].entries()) {
        await wait(200 * i - performance.now());
        keyDown(key, { at: 200 * i });
        keyUp(key, { at: 200 * i });
      }
      await wait(2000);
      return document.querySelector(".comment span").textContent;
    });

    assert.equal(
      comment,
      "He echoes “sol mi” 1, 2 and 3 steps lower. He heard you play that shape twice.",
    );
  });

  async function scoreOf(way, notes, delays) {
    await tab.load();
    await tab.run(playPhrase, way, notes, delays);
    return tab.run(readScore);
  }

  for (const way of ["digits", "Enter", "a pointer", "a slide", "a screen reader"]) {
    await test(`a phrase that's played by ${way} has the same score on a busy page`, async () => {
      for (let size = 1; size <= 6; size++) {
        const drawNote = () => ({ key: below(8), held: 30 + below(300), rest: below(100) });
        const notes = Array.from({ length: size }, drawNote);

        // A click can't hold the last note.
        if (way === "a screen reader") notes.at(-1).held = 0;
        const idle = await scoreOf("a pointer", notes, []);
        assert.ok(idle.length > size);
        assert.deepEqual(await scoreOf(way, notes, drawDelays(size)), idle);
      }
    });
  }

  await test("each phrase of “Show me how” has the same score on a busy page", async () => {
    const scores = { idle: [], busy: [] };
    for (const page of ["idle", "busy"]) {
      await tab.load();
      for (let idea = 0; idea < 6; idea++) {
        await tab.run(playIdea, page === "busy" ? drawDelays(8) : []);
        scores[page].push(await tab.run(readScore));
      }
    }

    assert.ok(scores.idle.every((score) => score.length > 6));
    assert.deepEqual(scores.busy, scores.idle);
  });
});
