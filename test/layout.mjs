// The sizes and fonts that scripts try, and what they measure. Each function is run in the page.

// These run from narrow to very wide. The first two have the widths of Times and Arial.
export const fonts = ["Liberation Serif", "Liberation Sans", "DejaVu Serif Condensed", "DejaVu Serif"];

// Each is about 3% wider than the last, so a bracket is caught just as it gets its long label.
export const widths = [639, 640, 1023, 1024];
for (let width = 320; width < 1250; width = Math.round(width * 1.03)) widths.push(width);

// These have phones' sizes, and both sides of each size at which the layout changes.
const wideWidths = [568, 600, 639, 640, 667, 740, 844, 932, 1023, 1024, 1366, 2560];
const heights = [320, 340, 360, 390, 430, 489, 490, 519, 520, 567, 700, 1000];
export const windows = wideWidths.flatMap((width) =>
  heights.filter((height) => height < width).map((height) => [width, height]));

// Looks for labels and comments that overlap something or leave the paper.
export function faultsOfWords(font) {
  document.querySelector(".score").style.setProperty("--font-heading", `"${font}"`);
  const boxesOf = (selector) =>
    [...document.querySelectorAll(selector)]
      .map((element) => Object.assign(element.getBoundingClientRect(), { element }))
      .filter((box) => box.width > 0);
  const overlap = (a, b) =>
    a.left < b.right && b.left < a.right && a.top < b.bottom && b.top < a.bottom;
  const isInside = (a, b) =>
    b.left <= a.left && a.right <= b.right && b.top <= a.top && a.bottom <= b.bottom;

  const [paper] = boxesOf(".score");
  const drawn = boxesOf(".bracket, .note span");
  const faults = [];
  for (const words of boxesOf(".score span:not(.note span), .credit, .comment > *")) {
    const text = words.element.textContent;
    if (!isInside(words, paper)) faults.push(`“${text}” is off the paper`);
    if (drawn.some((other) => overlap(words, other))) faults.push(`“${text}” overlaps something`);
    drawn.push(words);
  }

  const labeled = ".score > .staff .bracket:not(.role-motif)";
  const labels = boxesOf(`${labeled} span`).length;
  const isFinale = document.querySelector(".bracket.role-borrowed").textContent.startsWith("exchange");
  const hasOneEcho = /” \d steps? lower/.test(document.querySelector(".comment").textContent);
  const fewest = isFinale ? 2 : hasOneEcho ? 3 : 4;
  if (labels < fewest || labels !== boxesOf(labeled).length) faults.push("a label is missing");
  return faults;
}

// Looks for whatever is out of sight in a window that's wider than it's tall.
export function faultsOfSight(font) {
  document.documentElement.style.setProperty("--font-heading", `"${font}"`);
  for (const animation of document.getAnimations()) animation.finish();

  // The browser's box for a group that's bent is far too large, so a figure goes by its shapes.
  function boxOf(element) {
    if (!element.matches(".figure")) return element.getBoundingClientRect();
    const shapes = [...element.querySelectorAll(":not(g)")].map(boxOf).filter((box) => box.width);
    const edge = (pick, side) => pick(...shapes.map((shape) => shape[side]));
    const [left, top] = [edge(Math.min, "left"), edge(Math.min, "top")];
    return new DOMRect(left, top, edge(Math.max, "right") - left, edge(Math.max, "bottom") - top);
  }

  const boxesOf = (selector) =>
    [...document.querySelectorAll(selector)]
      .map((element) => Object.assign(boxOf(element), { selector }))
      .filter((box) => box.width > 0);
  const overlap = (a, b) =>
    a.left < b.right && b.left < a.right && a.top < b.bottom && b.top < a.bottom;
  const isInside = (a, b) =>
    b.left <= a.left && a.right <= b.right && b.top <= a.top && a.bottom <= b.bottom;

  const screen = new DOMRect(0, 0, innerWidth, innerHeight);
  const [stage, paper] = boxesOf(".stage, .score");
  const onStage = [".figure"];
  const onPaper = [".note span", ".bracket span", ".home-line span", ".bar-line span"];
  onPaper.push(".credit", ".credit span");

  // Where the stage has moved aside, the words that moved with it have to fit too.
  if (stage.right <= paper.left) {
    onStage.push("h1", ".remark");
    onPaper.push(".comment > *");
  }

  const faults = [];
  const drawn = boxesOf(".bracket");
  if (!drawn.every((bracket) => isInside(bracket, screen))) faults.push("a bracket is out of sight");
  const frames = [[screen, [".piano-key", ".invitation"]], [stage, onStage], [paper, onPaper]];
  for (const [frame, selectors] of frames) {
    for (const box of selectors.flatMap(boxesOf)) {
      if (!isInside(box, screen) || !isInside(box, frame)) faults.push(`${box.selector} is cut off`);
      const covered = drawn.find((other) => overlap(box, other));
      if (covered) faults.push(`${box.selector} overlaps ${covered.selector}`);
      drawn.push(box);
    }
  }

  const keys = boxesOf(".piano-key").filter((key) => key.width >= 44 && key.height >= 44);
  const figures = boxesOf(".figure").filter((figure) => figure.height >= 40);
  if (keys.length !== 8) faults.push("a key is too small");
  if (!boxesOf(".piano-key > *").every((mark) => keys.some((key) => isInside(mark, key)))) {
    faults.push("a key's marks don't fit on it");
  }
  const marks = boxesOf(".piano-key > *");
  if (marks.some((mark, i) => marks.slice(0, i).some((other) => overlap(mark, other)))) {
    faults.push("a key's marks overlap");
  }
  if (figures.length !== 2) faults.push("a figure is too small");
  return faults;
}

// Takes both measurements of what the tab shows now, in the narrowest font and the widest.
export async function faultsAtEverySize(tab) {
  const upright = widths.map((width) => [width, width < 360 ? 560 : 800]);
  const faults = [];
  for (const [width, height] of [...upright, ...windows]) {
    await tab.resize(width, height);
    for (const font of [fonts[0], fonts.at(-1)]) {
      const found = await tab.run(faultsOfWords, font);
      if (width > height) found.push(...(await tab.run(faultsOfSight, font)));
      faults.push(...found.map((fault) => `${width} by ${height}, in ${font}: ${fault}`));
    }
  }

  return faults;
}
