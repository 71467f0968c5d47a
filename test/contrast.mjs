#!/usr/bin/env node
// Looks at the page's pixels in a high-contrast theme, where the browser replaces its colors.
import assert from "node:assert/strict";
import { test } from "node:test";
import { withTab } from "./browser.mjs";
import { sendMouse } from "./hands.mjs";
import { evenly, playOut } from "./phrases.mjs";

// For each element, this gives the luminance of the color that most of it has, and the least
// contrast of any of its words with what's behind them.
async function measure(picture, selector) {
  const bytes = Uint8Array.from(atob(picture), (letter) => letter.charCodeAt(0));
  const image = await createImageBitmap(new Blob([bytes]));
  const pen = new OffscreenCanvas(image.width, image.height).getContext("2d");
  pen.drawImage(image, 0, 0);
  const linear = (byte) => (byte <= 10 ? byte / 3294.6 : ((byte / 255 + 0.055) / 1.055) ** 2.4);

  // The commonest comes first.
  function shadesIn(part) {
    const { x, y, width, height } = boxOf(part);
    const { data } = pen.getImageData(x, y, width, height);
    const counts = new Map();
    for (let i = 0; i < data.length; i += 4) {
      const [red, green, blue] = [0, 1, 2].map((channel) => linear(data[i + channel]));
      const shade = 0.05 + 0.2126 * red + 0.7152 * green + 0.0722 * blue;
      counts.set(shade, (counts.get(shade) ?? 0) + 1);
    }

    return [...counts.keys()].sort((a, b) => counts.get(b) - counts.get(a));
  }

  return all(selector).map((element) => {
    let legibility = 21;
    const texts = document.createTreeWalker(element, NodeFilter.SHOW_TEXT);
    while (texts.nextNode()) {
      const words = new Range();
      words.selectNode(texts.currentNode);
      if (boxOf(words).width === 0) continue;
      const [ground, ...inks] = shadesIn(words);
      const contrasts = inks.map((ink) => Math.max(ink / ground, ground / ink));
      legibility = Math.min(legibility, Math.max(1, ...contrasts));
    }

    return { name: element.ariaLabel ?? element.textContent, shade: shadesIn(element)[0], legibility };
  });
}

async function look(tab, selector) {
  await tab.run(() => wait(0).then(finishAnimations));
  const { data } = await tab.send("Page.captureScreenshot", { optimizeForSpeed: true });
  return tab.run(measure, data, selector);
}

const contrast = (a, b) => Math.max(a.shade / b.shade, b.shade / a.shade);

// Just the named one of the elements has a contrast of 3 to 1 with all the rest, and each can be read.
async function expectToStandOut(tab, selector, name) {
  const seen = await look(tab, selector);
  const standsOut = (one) => seen.every((other) => other === one || contrast(one, other) >= 3);
  assert.deepEqual(seen.filter(standsOut).map((one) => one.name), [name]);
  assert.deepEqual(seen.filter((one) => one.legibility < 4.5), []);
}

const keyNames = ["do", "re", "mi", "fa", "sol", "la", "ti", "high do"];

const choices = {
  "Mood": ["Wistful", "Mysterious", "Sunny"],
  "His patience": ["Eager", "Saintly", "Polite"],
};

// The mouse stays on the button.
async function clickWithMouse(tab, label) {
  const place = await tab.run((label) => {
    const { x, y, width, height } = boxOf(findButton(label));
    return { x: x + width / 2, y: y + height / 2 };
  }, label);
  await sendMouse(tab, "mousePressed", place, "left", ["left"]);
  await sendMouse(tab, "mouseReleased", place, "left", []);
}

await withTab(async (tab) => {
  await tab.resize(1280, 800);
  for (const scheme of ["dark", "light"]) {
    const media = {
      "forced-colors": "active",
      "prefers-color-scheme": scheme,
      "prefers-reduced-motion": "reduce",
    };
    const features = Object.entries(media).map(([name, value]) => ({ name, value }));
    await tab.send("Emulation.setEmulatedMedia", { features });

    await test(`in a ${scheme} theme, mi stands out, and then each key of his reply`, async () => {
      await tab.load();
      await tab.run(() => keyDown(2));
      await expectToStandOut(tab, ".piano-key", "mi");
      await tab.run(() => keyUp(2));
      await tab.wait(1950);
      for (const name of ["re", "do", "ti", "re", "do"]) {
        await expectToStandOut(tab, ".piano-key", name);
        await tab.wait(400);
      }
    });

    await test(`in a ${scheme} theme, Sunny and Polite are plainly chosen`, async () => {
      await tab.load();
      await expectToStandOut(tab, "[aria-label=Mood] button", "Sunny");
      await expectToStandOut(tab, "[aria-label='His patience'] button", "Polite");
    });

    await test(`in a ${scheme} theme, any key that's held stands out, marked or not`, async () => {
      await tab.load();
      await playOut(tab, evenly([4, 2, 0]));
      for (const [key, name] of keyNames.entries()) {
        await tab.run((key) => keyDown(key), key);
        await expectToStandOut(tab, ".piano-key", name);
        await tab.run((key) => keyUp(key), key);
      }
    });

    await test(`in a ${scheme} theme, any choice stands out, and each button can be read`, async () => {
      await tab.load();
      await playOut(tab, evenly([2]));
      for (const [group, labels] of Object.entries(choices)) {
        for (const label of labels) {
          await clickWithMouse(tab, label);
          await expectToStandOut(tab, `[aria-label='${group}'] button`, label);
        }
      }

      for (const label of ["Encore", "Finale"]) {
        await clickWithMouse(tab, label);
        const buttons = await look(tab, ".controls button");
        assert.deepEqual(buttons.filter((button) => button.legibility < 4.5), []);
      }
    });

    await test(`in a ${scheme} theme, the score shows the pause and each note as it sounds`, async () => {
      await tab.load();
      await tab.run(() => play([4, 2, 0], [300, 300, 300]));
      const [paper, meter] = await look(tab, ".score, .meter div");
      assert.ok(contrast(paper, meter) >= 3, "the pause's meter can't be seen");

      await tab.wait(10_000);
      await clickWithMouse(tab, "Finale");
      await tab.wait(50);
      for (const name of ["sol", "mi", "do", "sol", "mi", "do"]) {
        await expectToStandOut(tab, ".note span", name);
        await expectToStandOut(tab, ".piano-key", name);
        await tab.wait(300);
      }
    });
  }
});
