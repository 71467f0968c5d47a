// In every script, a key is a degree from 0 to 7, and a phrase is its keys and their lengths in
// milliseconds.

export const [lowDo, re, mi, fa, sol] = [0, 1, 2, 3, 4];

export const evenly = (keys, length = 300) => [keys, keys.map(() => length)];

// Plays a phrase, and waits until any reply is over.
export function playOut(tab, [keys, lengths]) {
  return tab.run((keys, lengths) => play(keys, lengths).then(() => wait(30_000)), keys, lengths);
}
