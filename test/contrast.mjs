#!/usr/bin/env node
// Looks at the page's pixels in a high-contrast theme, where the browser replaces its colors.
import assert from "node:assert/strict";
import { test } from "node:test";
import { withTab } from "./browser.mjs";

// For each element, this gives the luminance of the color that most of it has, and the least
// contrast of any of its words with what's behind them.
async function measure(picture, selector) {
  const bytes = Uint8Array.from(atob(picture), (letter) => letter.charCodeAt(0));
  const image = await createImageBitmap(new Blob([bytes]));
  const pen = new OffscreenCanvas(image.width, image.height).getContext("2d");
  pen.drawImage(image, 0, 0);
  const linear = (byte) => (byte <= 10 ? byte / 3294.6 : ((byte / 255 + 0.055) / 1.055) ** 2.4);

  // The commonest comes first.
  function shadesIn(part) {
    const { x, y, width, height } = part.getBoundingClientRect();
    const { data } = pen.getImageData(x, y, width, height);
    const counts = new Map();
    for (let i = 0; i < data.length; i += 4) {
      const [red, green, blue] = [0, 1, 2].map((channel) => linear(data[i + channel]));
      const shade = 0.05 + 0.2126 * red + 0.7152 * green + 0.0722 * blue;
      counts.set(shade, (counts.get(shade) ?? 0) + 1);
    }

    return [...counts.keys()].sort((a, b) => counts.get(b) - counts.get(a));
  }

  return [...document.querySelectorAll(selector)].map((element) => {
    let legibility = 21;
    const texts = document.createTreeWalker(element, NodeFilter.SHOW_TEXT);
    while (texts.nextNode()) {
      const words = new Range();
      words.selectNode(texts.currentNode);
      if (words.getBoundingClientRect().width === 0) continue;
      const [ground, ...inks] = shadesIn(words);
      const contrasts = inks.map((ink) => Math.max(ink / ground, ground / ink));
      legibility = Math.min(legibility, Math.max(1, ...contrasts));
    }

    return { name: element.ariaLabel ?? element.textContent, shade: shadesIn(element)[0], legibility };
  });
}

async function look(tab, selector) {
  await tab.run(() => wait(0).then(() => document.getAnimations().forEach((it) => it.finish())));
  const { data } = await tab.send("Page.captureScreenshot", { optimizeForSpeed: true });
  return tab.run(measure, data, selector);
}

const contrast = (a, b) => Math.max(a.shade / b.shade, b.shade / a.shade);

// Just the named one of the elements has a contrast of 3 to 1 with all the rest, and each can be read.
async function expectToStandOut(tab, selector, name) {
  const all = await look(tab, selector);
  const standsOut = (one) => all.every((other) => other === one || contrast(one, other) >= 3);
  assert.deepEqual(all.filter(standsOut).map((one) => one.name), [name]);
  assert.deepEqual(all.filter((one) => one.legibility < 4.5), []);
}

await withTab(async (tab) => {
  await tab.resize(1280, 800);
  for (const scheme of ["dark", "light"]) {
    const media = {
      "forced-colors": "active",
      "prefers-color-scheme": scheme,
      "prefers-reduced-motion": "reduce",
    };
    const features = Object.entries(media).map(([name, value]) => ({ name, value }));
    await tab.send("Emulation.setEmulatedMedia", { features });

    await test(`in a ${scheme} theme, mi stands out, and then each key of his reply`, async () => {
      await tab.load();
      await tab.run(() => keyDown(2));
      await expectToStandOut(tab, ".piano-key", "mi");
      await tab.run(() => keyUp(2));
      await tab.wait(1950);
      for (const name of ["re", "do", "ti", "re", "do"]) {
        await expectToStandOut(tab, ".piano-key", name);
        await tab.wait(400);
      }
    });

    await test(`in a ${scheme} theme, Sunny and Polite are plainly chosen`, async () => {
      await tab.load();
      await expectToStandOut(tab, "[aria-label=Mood] button", "Sunny");
      await expectToStandOut(tab, "[aria-label='His patience'] button", "Polite");
    });
  }
});
