// The fonts and the sizes of window that scripts try.
import { faultsOfSight, faultsOfWords } from "./layout.mjs";

// These run from narrow to very wide. The first two have the widths of Times and Arial.
export const fonts = ["Liberation Serif", "Liberation Sans", "DejaVu Serif Condensed", "DejaVu Serif"];

// Each is about 3% wider than the last, so a bracket is caught just as it gets its long label.
export const widths = [639, 640, 1023, 1024];
for (let width = 320; width < 1250; width = Math.round(width * 1.03)) widths.push(width);

// These have phones' sizes, and both sides of each size at which the layout changes.
const wideWidths = [568, 600, 639, 640, 667, 740, 844, 932, 1023, 1024, 1366, 2560];
const heights = [320, 340, 360, 390, 430, 489, 490, 519, 520, 567, 700, 1000];
export const windows = wideWidths.flatMap((width) =>
  heights.filter((height) => height < width).map((height) => [width, height]));

// Takes both measurements of what the tab shows now, in the narrowest font and the widest.
export async function faultsAtEverySize(tab) {
  const upright = widths.map((width) => [width, width < 360 ? 560 : 800]);
  const faults = [];
  for (const [width, height] of [...upright, ...windows]) {
    await tab.resize(width, height);
    for (const font of [fonts[0], fonts.at(-1)]) {
      const found = await tab.run(faultsOfWords, font);
      if (width > height) found.push(...(await tab.run(faultsOfSight, font)));
      faults.push(...found.map((fault) => `${width} by ${height}, in ${font}: ${fault}`));
    }
  }

  return faults;
}
