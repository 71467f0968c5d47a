@import "stet/look";

@palette { color: #e3b04b; gray: warm }

:root {
  --font-heading: "Iowan Old Style", "Palatino Linotype", Palatino, Georgia, "Liberation Serif", serif;
  --house: #1c1019;
  --paper: #f8efdc;
  --ink: #33222b;
  --faded-ink: #75625c;
  --gold: #e9b44c;
  --deep-gold: #875806;
  --player: #17707a;
  --maestro: #a32c48;
  --velvet: #33202f;
  --lit-velvet: #52354b;
}

html, body, main {
  background: var(--house);
}

/* The list makes the page longer, and a scroll bar that then took up room would move the keys. */
html {
  overflow-y: scroll;
}

/* It fills the window, so that a click on the background leaves the focus in it. */
main {
  display: flex;
  flex-direction: column;
  gap: 0.75rem;
  max-width: none;
  min-height: 100dvh;
  padding: 0.75rem max(clamp(0.5rem, 2vw, 1.5rem), (100% - 71rem) / 2) 2rem;
  outline: none;
}

/* In these windows, a stage above the score would push some of it behind the keys. So the stage
   becomes a booth beside the score, and those two and the keys fill the first screen. */
@media (width >= 568px) and (height < 30.625rem), (568px <= width < 40rem) and (height < 32.5rem) {
  main {
    --gutter: 4px;
    --keys: clamp(60px, 25dvh - 20px, 96px);
    --top-row: max(100dvh - var(--keys) - 3 * var(--gutter), 248px);
    display: grid;
    grid-template: var(--top-row) var(--keys) / min(30%, 20rem) minmax(0, 1fr);
    gap: var(--gutter);
    padding: var(--gutter) max(8px, (100% - 71rem) / 2) 2rem;
  }

  main :is(.keyboard, .controls, .history) { grid-column: 1 / -1; }

  main .stage {
    container-type: inline-size;
    grid-template: auto minmax(0, 1fr) auto / minmax(0, 1fr);
    justify-items: center;
    height: auto;
    padding: 26px 0 10px;
    background:
      radial-gradient(55% 9% at 50% 92%, #ffd98a70, transparent),
      linear-gradient(transparent 83%, #2c1812 83%, #6a3f26 85%, #4a2a1a),
      radial-gradient(85% 65% at 50% 72%, #9a6a66, #55324a 55%, #2b1729);
  }

  main .stage hgroup { padding: 0; text-align: center; }
  main .stage hgroup p { display: none; }
  main .stage h1 { font-size: min(13cqw, 0.085 * var(--top-row)); }
  main .stage h1 em { display: block; }
  main .stage svg { order: 1; width: min(112%, 0.9 * var(--top-row)); max-width: none; }

  main .stage .remark {
    align-self: end;
    justify-self: end;
    margin: 0 9cqw;
    padding: 0.3em 0.7em;
    border-radius: 0.9em;
    font-size: min(7.5cqw, 0.053 * var(--top-row));
    font-size-adjust: ch-width 0.5;
    text-align: center;
    white-space: normal;
  }

  main .stage .remark::before {
    inset: calc(100% - 1px) 22cqw auto auto;
    height: 8px;
    clip-path: polygon(0 0, 80% 0, 100% 100%);
  }

  /* The staff has what's left by the padding and the comment. */
  main .score { --staff-height: calc(var(--top-row) - 62px); padding: 6px 6px 0; }
  main .score .staff { margin-left: 0.8rem; }
  main .score .home-line span { translate: 2px -50%; rotate: 180deg; writing-mode: vertical-rl; }

  main .score .comment {
    position: static;
    width: auto;
    height: auto;
    margin: 8px 0 0 1rem;
    font-size: clamp(12px, 1.5vw, 14px);
    font-size-adjust: ch-width 0.5;
    line-height: 1.2;
    text-align: center;
  }

  main .score:has(.credit) .comment { translate: none; font-size: clamp(11px, 1.4vw, 13px); line-height: 1.15; }

  main .keyboard { width: 100%; border-top-width: 4px; }

  /* There's no gap above the keys here, so the ribbon lies on the edge of the stage. */
  main .keyboard .invitation { left: 0; translate: none; }
  main .keyboard .invitation small { display: none; }

  /* A short key has its house or its ordinal beside its name. */
  main .piano-key {
    display: grid;
    grid-template-columns: auto auto;
    place-content: center;
    place-items: center;
    gap: 0;
    height: calc(var(--keys) - 4px);
    padding-bottom: 6px;
  }

  main .piano-key span { grid-column: 2; padding-inline: 3px; }
  main .piano-key kbd { grid-column: 1 / -1; }
}

/* On the narrowest of those keys, a name in a wide font is set smaller to leave room for "3rd". */
@media (568px <= width < 40rem) and (height < 32.5rem) {
  main .piano-key span { font-size-adjust: ch-width 0.5; }
}
