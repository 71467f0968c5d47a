// Plays by the browser's own input, so that it decides which events the page gets, and in what order.

// Sends the digit that plays a key. `type` is "keyDown" or "keyUp".
export function sendKey(tab, type, key) {
  return tab.send("Input.dispatchKeyEvent", { type, code: `Digit${key + 1}`, key: `${key + 1}` });
}

// The box of a key, and its middle.
export function findKey(tab, key) {
  return tab.run((key) => {
    const { left, right, top, bottom } = boxOf(all(".piano-key")[key]);
    return { left, right, x: (left + right) / 2, y: (top + bottom) / 2 };
  }, key);
}

// `type` is "touchStart", "touchMove" or "touchEnd".
export function sendTouch(tab, type, ...places) {
  const touchPoints = places.map(({ x, y }, id) => ({ x, y, id }));
  return tab.send("Input.dispatchTouchEvent", { type, touchPoints });
}

const buttonBits = { left: 1, right: 2, middle: 4 };

// `down` has the buttons that are down afterward. `pointerType` is "mouse" or "pen".
export function sendMouse(tab, type, { x, y }, button, down, pointerType = "mouse") {
  const buttons = down.reduce((bits, name) => bits | buttonBits[name], 0);
  return tab.send("Input.dispatchMouseEvent", { type, x, y, button, buttons, pointerType, clickCount: 1 });
}

// Taps the keys 300 ms apart, and stops as the last one lifts.
export async function tapKeys(tab, keys) {
  for (const [i, key] of keys.entries()) {
    if (i > 0) await tab.wait(300);
    await sendKey(tab, "keyDown", key);
    await sendKey(tab, "keyUp", key);
  }
}

// This is run in the page. The phrase is the player's side of the score.
export async function readDuet() {
  await wait(0);
  const barLine = boxOf(document.querySelector(".bar-line")).left;
  const notes = all(".score > .staff .note");
  const call = notes.filter((note) => boxOf(note).left < barLine);
  const spell = (notes) => notes.map((note) => note.textContent).join(" ");
  return {
    down: all(".piano-key.down").map((key) => key.ariaLabel),
    phrase: spell(call),
    reply: spell(notes.slice(call.length)),
    remark: document.querySelector(".remark").textContent,
    headline: document.querySelector(".comment strong").textContent,
    exchanges: all(".history li").length,
    ...sounded,
  };
}
