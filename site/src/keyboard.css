.keyboard {
  /* On a very short screen, the stage and the score scroll behind the keys. */
  position: sticky;
  bottom: 0;
  display: grid;
  grid-template-columns: repeat(8, minmax(0, 1fr));
  gap: clamp(2px, 0.5vw, 6px);
  width: min(100%, 52rem);
  margin-inline: auto;
  border-top: 5px solid var(--maestro);
  background: var(--house);
  touch-action: none;
  user-select: none;
  -webkit-user-select: none;
}

.piano-key {
  display: flex;
  flex-direction: column;
  align-items: center;
  justify-content: end;
  gap: 0.15rem;
  height: clamp(6rem, 15dvh, 9rem);
  padding: 0 0 1rem;
  border-radius: 0 0 10px 10px;
  background: linear-gradient(#0004, transparent 14%), var(--ivory, #fffaf0);
  box-shadow: inset 0 -7px #0002;
  color: var(--ink);
  transition: background-color 300ms, color 300ms;
  -webkit-tap-highlight-color: transparent;
}

.piano-key.home {
  --ivory: #f7e2b0;
}

.piano-key.shown {
  --ivory: #f2a9b6;
  transition-duration: 0s;
}

/* It keeps its size, or it would slip from under a mouse at its edge. */
.piano-key.down {
  --ivory: var(--player);
  color: white;
  box-shadow: inset 0 -2px #0003;
  transition-duration: 0s;
}

/* A ribbon that rises from the red rail into the gap above it, so that no key has to move. */
.invitation {
  position: absolute;
  bottom: 100%;
  left: 50%;
  translate: -50% 0;
  margin: 0;
  padding-inline: 0.9em;
  border-radius: 8px 8px 0 0;
  background: var(--maestro);
  color: white;
  font: italic min(14px, 4vw) / 17px var(--font-heading);
  font-size-adjust: ch-width 0.5;
  white-space: nowrap;
}

.invitation small {
  color: inherit;
  font: inherit;
}

.order {
  flex: none;
  padding-inline: 3px;
  border-radius: 6px;
  background: var(--maestro);
  color: white;
  font-size: 13px;
  line-height: 20px;
  text-align: center;
}

span {
  font: italic 1.4rem / 1.15 var(--font-heading);
}

kbd {
  border: 1px solid #0003;
  background: none;
  color: inherit;
}

@media (pointer: coarse) {
  kbd {
    display: none;
  }
}

/* In the sideways layout of style.css, the keyboard is --keys high. */
@media (width >= 568px) and (height < 30.625rem), (568px <= width < 40rem) and (height < 32.5rem) {
  .keyboard { width: 100%; border-top-width: 4px; }

  /* There's no gap above the keys here, so the ribbon lies on the edge of the stage. */
  .invitation { left: 0; translate: none; }
  .invitation small { display: none; }

  /* A short key has its house or its ordinal beside its name. */
  .piano-key {
    display: grid;
    grid-template-columns: auto auto;
    place-content: center;
    place-items: center;
    gap: 0;
    height: calc(var(--keys) - 4px);
    padding-bottom: 6px;
  }

  span { grid-column: 2; padding-inline: 3px; }
  kbd { grid-column: 1 / -1; }
}

/* On the narrowest of those keys, a name in a wide font is set smaller to leave room for "3rd". */
@media (568px <= width < 40rem) and (height < 32.5rem) {
  span { font-size-adjust: ch-width 0.5; }
}

/* A high-contrast theme would drop the colors above, so the keys take the theme's own. Unlit keys
   do too, since Chromium doesn't repaint what's on a key when its forced-color-adjust changes. */
@media (forced-colors: active) {
  .piano-key {
    forced-color-adjust: none;
    border-color: ButtonText;
    outline-color: CanvasText;
    background: ButtonFace;
    box-shadow: none;
    color: ButtonText;
    transition: none;
  }

  .piano-key.shown { background: ButtonText; color: ButtonFace; }
  .piano-key.down { background: Highlight; box-shadow: none; color: HighlightText; }
  .order { background: ButtonText; color: ButtonFace; }
  kbd { border-color: currentColor; }
}
