@import "stet/look";

@palette { color: #e3b04b; gray: warm }

:root {
  --font-heading: "Iowan Old Style", "Palatino Linotype", Palatino, Georgia, "Liberation Serif", serif;
  --house: #1c1019;
  --paper: #f8efdc;
  --ink: #33222b;
  --faded-ink: #75625c;
  --gold: #e9b44c;
  --deep-gold: #875806;
  --player: #17707a;
  --maestro: #a32c48;
  --velvet: #33202f;
  --lit-velvet: #52354b;
}

html, body, main {
  background: var(--house);
}

/* It fills the window, so that a click on the background leaves the focus in it. */
main {
  display: flex;
  flex-direction: column;
  gap: 0.75rem;
  max-width: none;
  min-height: 100dvh;
  padding: 0.75rem max(clamp(0.5rem, 2vw, 1.5rem), (100% - 71rem) / 2) 2rem;
  outline: none;
}
