.stage {
  --height: clamp(9.5rem, min(68dvh - 16.5rem, 28vw), 22rem);
  position: relative;
  display: grid;
  grid-template-columns: 1fr min(46%, 2 * var(--height)) 1fr;
  align-items: center;
  height: var(--height);
  padding-inline: 7%;
  overflow: hidden;
  border-radius: 8px;
  /* From the front: the pool of light, the boards, and the lit backcloth. */
  background:
    radial-gradient(32% 13% at 50% 92%, #ffd98a70, transparent),
    linear-gradient(transparent 83%, #2c1812 83%, #6a3f26 85%, #4a2a1a),
    radial-gradient(42% 105% at 50% 70%, #9a6a66, #55324a 55%, #2b1729);
}

/* The valance is a row of swags with a gold hem. */
.stage::after {
  content: "";
  position: absolute;
  inset: 0 0 auto;
  height: 22px;
  background: radial-gradient(54% 95% at 50% 0, #5c1226, #92203c 84%, var(--gold) 87% 95%, transparent 98%) center / 76px 100%;
}

.curtain {
  position: absolute;
  top: 0;
  width: 6.5%;
  height: 92%;
  border-right: 2px solid var(--gold);
  border-bottom-right-radius: 70% 85%;
  background: repeating-linear-gradient(92deg, #560f22, #9c2441 12px, #560f22 22px);
  box-shadow: 6px 0 22px #0009;
}

.curtain.left { left: 0; }
.curtain.right { right: 0; scale: -1 1; }

hgroup {
  padding: 0 0 1.5rem 1rem;
}

h1 {
  color: var(--paper);
  font-size: clamp(1.4rem, min(3.6vw, 5.6dvh), 2.9rem);
  font-weight: 400;
  line-height: 1;
}

h1 em {
  display: block;
  color: var(--gold);
}

hgroup p {
  margin-top: 0.6rem;
  color: #e2cdc8;
  font: italic 1rem / 1.2 var(--font-heading);
}

svg {
  align-self: end;
  width: 100%;
  overflow: visible;
}

.remark {
  position: relative;
  justify-self: start;
  margin: 0 0.75rem calc(0.3 * var(--height)) -2rem;
  padding: 0.55em 0.9em;
  border-radius: 1em 1em 1em 0;
  background: var(--paper);
  color: var(--ink);
  font: italic clamp(1rem, 1.8vw, 1.3rem) / 1.2 var(--font-heading);
}

.remark::before {
  content: "";
  position: absolute;
  right: calc(100% - 1px);
  bottom: 0;
  width: 14px;
  height: 14px;
  background: inherit;
  clip-path: polygon(100% 0, 100% 100%, 0 100%);
}

.rose {
  animation: toss 800ms ease-out;
}

@keyframes toss {
  from { translate: 0 50px; scale: 2; }
  50% { translate: 0 -45px; }
}

@media (prefers-reduced-motion: reduce) {
  .rose { animation: none; }
}

@media (width < 40rem) {
  .stage {
    grid-template-columns: 1fr;
    justify-items: center;
    height: auto;
    padding-top: 1.9rem;
  }

  hgroup { padding: 0; }
  hgroup p { display: none; }
  h1 em { display: inline; }
  svg { order: 1; width: min(100%, 36dvh); }

  /* A second line would push the keys down, so a long remark may lie over the curtains. */
  .remark {
    justify-self: center;
    margin: 0.5rem -50vw 0;
    padding-block: 0.25em;
    border-radius: 1em;
    font-size: min(1rem, 4.5vw);
    font-size-adjust: ch-width 0.5;
    white-space: nowrap;
  }

  .remark::before { inset: calc(100% - 1px) 1rem auto auto; height: 8px; clip-path: polygon(0 0, 80% 0, 100% 100%); }
}
