// Plays by the browser's own input, so that it decides which events the page gets, and in what order.

// `type` is "keyDown" or "keyUp".
export function sendDigit(tab, type, digit) {
  return tab.send("Input.dispatchKeyEvent", { type, code: `Digit${digit}`, key: `${digit}` });
}

// Taps the digits 300 ms apart, and stops as the last one lifts.
export async function tapDigits(tab, digits) {
  for (const [i, digit] of digits.entries()) {
    if (i > 0) await tab.wait(300);
    await sendDigit(tab, "keyDown", digit);
    await sendDigit(tab, "keyUp", digit);
  }
}

// This is run in the page. The phrase is the player's side of the score.
export async function readDuet() {
  await wait(0);
  const all = (selector) => [...document.querySelectorAll(selector)];
  const leftOf = (element) => element.getBoundingClientRect().left;
  const barLine = leftOf(document.querySelector(".bar-line"));
  const call = all(".score > .staff .note").filter((note) => leftOf(note) < barLine);
  return {
    down: all(".piano-key.down").map((key) => key.ariaLabel),
    phrase: call.map((note) => note.textContent).join(" "),
    headline: document.querySelector(".comment strong").textContent,
    exchanges: all(".history li").length,
    ...sounded,
  };
}
