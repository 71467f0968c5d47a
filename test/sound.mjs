#!/usr/bin/env node
// Listens to the real synthesizer. Times are in milliseconds, and pitches are MIDI note numbers.
import assert from "node:assert/strict";
import { test } from "node:test";
import { withTab } from "./browser.mjs";

// His pause and his bow.
const delayOfReply = 1200 + 700;

await withTab(async (tab) => {
  await test("a key silences the clarinet, and the rest of the reply never comes", async () => {
    // A long "mi" is answered by a long "re" and a long "do". The high "do" that interrupts him has
    // nothing at their pitches.
    for (const [pitch, into] of [[67, 100], [67, 1000], [65, 2000]]) {
      await tab.load();
      const heard = await tab.run(async (pitch, delay) => {
        const sound = await record(12_000, async () => {
          await play([2], [1700]);
          await wait(delay);
          keyDown(7);
          await wait(5000);
        });
        const pressed = 1700 + delay;
        const levelAt = (time) => sound.level(pitch, pressed + time, pressed + time + 50);
        const later = sound.peak(pressed + 3000);
        return { before: levelAt(-50), soon: levelAt(50), echo: levelAt(800), later };
      }, pitch, delayOfReply + into);

      const report = `${into} ms into the reply: ${JSON.stringify(heard)}`;
      assert.ok(heard.before > 0.08, report);
      assert.ok(heard.soon < heard.before / 10, report);
      assert.ok(heard.echo < 0.001 && heard.later < 0.001, report);
    }
  });

  await test("the harp and the clarinet are in tune, on time and loud enough", async () => {
    const harp = [65, 69, 67, 77, 70, 76, 72, 74].map((pitch, i) => [pitch, 500 * i]);
    const clarinet = [64, 67, 65, 76, 62, 65, 64, 74, 76, 77].map((pitch, i) => [
      pitch,
      4000 + delayOfReply + 500 * i,
    ]);

    await tab.load();
    const heard = await tab.run(async (notes) => {
      const sound = await record(12_000, async () => {
        await play([0, 2, 1, 7, 3, 6, 4, 5], Array(8).fill(500));
        await wait(7000);
      });
      return notes.map(([pitch, start]) => {
        const levelOff = (semitones) => sound.level(pitch + semitones, start + 50, start + 400);
        const nearby = Math.max(...[-12, -1, -0.2, 0.2, 1, 12].map(levelOff));
        return { pitch, start, level: levelOff(0), nearby };
      });
    }, [...harp, ...clarinet]);

    assert.deepEqual(heard.filter(({ level, nearby }) => !(level > 0.07 && level > nearby)), []);
  });

  await test("his last note is held for its length, and then dies away", async () => {
    // "La" is answered by four notes of 400 ms, and a last one of 1200.
    const end = 400 + delayOfReply + 4 * 400 + 1200;
    await tab.load();
    const heard = await tab.run(async (end) => {
      const sound = await record(8000, () => play([5], [400]).then(() => wait(7000)));
      return { held: sound.level(65, end - 400, end - 300), after: sound.peak(end + 1000) };
    }, end);

    assert.ok(heard.held > 0.07 && heard.after < 0.001, JSON.stringify(heard));
  });
});
