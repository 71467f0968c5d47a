// This runs in the page, as in_page.js does. It finds what's drawn there, and measures it.
{
  window.all = (selector) => [...document.querySelectorAll(selector)];

  window.findButton = (words) => all("button").find((button) => button.textContent === words);

  // The browser's box for a group that's bent is far too large, so a figure goes by its shapes.
  window.boxOf = (part) => {
    if (!part.matches?.(".figure")) return part.getBoundingClientRect();
    const shapes = [...part.querySelectorAll(":not(g)")].map(boxOf).filter((box) => box.width);
    const edge = (pick, side) => pick(...shapes.map((shape) => shape[side]));
    const [left, top] = [edge(Math.min, "left"), edge(Math.min, "top")];
    return new DOMRect(left, top, edge(Math.max, "right") - left, edge(Math.max, "bottom") - top);
  };

  // The boxes of the elements that are shown. Each knows its element and the selector.
  window.boxesOf = (selector) =>
    all(selector)
      .map((element) => Object.assign(boxOf(element), { element, selector }))
      .filter((box) => box.width > 0);

  window.overlap = (a, b) =>
    a.left < b.right && b.left < a.right && a.top < b.bottom && b.top < a.bottom;

  window.anyOverlap = (boxes) =>
    boxes.some((box, i) => boxes.slice(0, i).some((other) => overlap(box, other)));

  window.isInside = (a, b) =>
    b.left <= a.left && a.right <= b.right && b.top <= a.top && a.bottom <= b.bottom;

  // Each key's place in the window and its size, as text to compare. A script that scrolls the page
  // on purpose says how far.
  window.placesOfKeys = (scrolled = 0) =>
    JSON.stringify(boxesOf(".piano-key").map((key) => [key.x, key.y + scrolled, key.width, key.height]));

  window.useFont = (font, element = document.documentElement) =>
    element.style.setProperty("--font-heading", `"${font}"`);

  window.finishAnimations = () => document.getAnimations().forEach((animation) => animation.finish());
}
