@import "stet/look";

@palette { color: #e3b04b; gray: warm }

:root {
  --font-heading: "Iowan Old Style", "Palatino Linotype", Palatino, Georgia, "Liberation Serif", serif;
  --house: #1c1019;
  --paper: #f8efdc;
  --ink: #33222b;
  --faded-ink: #75625c;
  --gold: #e9b44c;
  --deep-gold: #875806;
  --player: #17707a;
  --maestro: #a32c48;
  --velvet: #33202f;
  --lit-velvet: #52354b;
}

html, body, main {
  background: var(--house);
}

/* The list makes the page longer, and a scroll bar that then took up room would move the keys. */
html {
  overflow-y: scroll;
}

/* It fills the window, so that a click on the background leaves the focus in it. */
main {
  display: flex;
  flex-direction: column;
  gap: 0.75rem;
  max-width: none;
  min-height: 100dvh;
  padding: 0.75rem max(clamp(0.5rem, 2vw, 1.5rem), (100% - 71rem) / 2) 2rem;
  outline: none;
}

/* The sideways layout. In these windows, a stage above the score would push some of it behind the
   keys. So the stage becomes a booth beside the score, and those two and the keys fill the first
   screen. This is only the grid. stage.css, score.css and keyboard.css fit their own parts to
   --top-row and --keys, and repeat this query, since CSS can't name one. */
@media (width >= 568px) and (height < 30.625rem), (568px <= width < 40rem) and (height < 32.5rem) {
  main {
    --gutter: 4px;
    --keys: clamp(60px, 25dvh - 20px, 96px);
    --top-row: max(100dvh - var(--keys) - 3 * var(--gutter), 248px);
    display: grid;
    grid-template: var(--top-row) var(--keys) / min(30%, 20rem) minmax(0, 1fr);
    gap: var(--gutter);
    padding: var(--gutter) max(8px, (100% - 71rem) / 2) 2rem;
  }

  main :is(.keyboard, .controls, .history) { grid-column: 1 / -1; }
}
