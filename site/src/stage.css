.stage {
  --height: clamp(9.5rem, min(68dvh - 16.5rem, 28vw), 22rem);
  position: relative;
  display: grid;
  grid-template-columns: 1fr min(46%, 2 * var(--height)) 1fr;
  align-items: center;
  height: var(--height);
  padding-inline: 7%;
  overflow: hidden;
  border-radius: 8px;
  /* From the front: the pool of light, the boards, and the lit backcloth. */
  background:
    radial-gradient(32% 13% at 50% 92%, #ffd98a70, transparent),
    linear-gradient(transparent 83%, #2c1812 83%, #6a3f26 85%, #4a2a1a),
    radial-gradient(42% 105% at 50% 70%, #9a6a66, #55324a 55%, #2b1729);
}

/* The valance is a row of swags with a gold hem. */
.stage::after {
  content: "";
  position: absolute;
  inset: 0 0 auto;
  height: 22px;
  background: radial-gradient(54% 95% at 50% 0, #5c1226, #92203c 84%, var(--gold) 87% 95%, transparent 98%) center / 76px 100%;
}

.curtain {
  position: absolute;
  top: 0;
  width: 6.5%;
  height: 92%;
  border-right: 2px solid var(--gold);
  border-bottom-right-radius: 70% 85%;
  background: repeating-linear-gradient(92deg, #560f22, #9c2441 12px, #560f22 22px);
  box-shadow: 6px 0 22px #0009;
  transition: 500ms ease-out;
}

.curtain.left { left: 0; }
.curtain.right { right: 0; scale: -1 1; }

/* They meet at the back of the boards, behind the title and the figures. */
.curtain-call .curtain {
  width: 50%;
  height: 85%;
  border-right-color: #2a0610;
  border-bottom: 3px solid var(--gold);
  border-bottom-right-radius: 0;
  box-shadow: inset 0 0 50px 10px #14040a90;
  transition: 1400ms ease-in-out;
}

.curtain-call svg {
  filter: drop-shadow(0 0 3px #2a0610c0);
}

.ovation {
  container-type: size;
  position: absolute;
  inset: 0;
}

/* Two lights sweep the curtains before they find the figures. */
.spotlight {
  --size: min(94cqh, 58cqw);
  position: absolute;
  bottom: 0;
  left: calc(50% + (0.4 * var(--side) - 0.5) * var(--size));
  width: var(--size);
  height: var(--size);
  background: radial-gradient(closest-side, #ffe6a8a8, #ffe6a878 82%, transparent);
  animation: search 2600ms ease-in-out;
}

.spotlight.left { --side: -1; }
.spotlight.right { --side: 1; }

@keyframes search {
  from, 25% { translate: calc(var(--side) * 30cqw) -25%; opacity: 0; }
  60% { translate: calc(var(--side) * -25cqw) -8%; opacity: 1; }
}

/* Confetti comes to rest on the boards. */
.ovation i {
  position: absolute;
  top: calc(87% + var(--depth) * 1%);
  width: clamp(4px, 1cqw, 8px);
  aspect-ratio: 2;
  rotate: calc(var(--order) * 37deg);
  background: var(--gold);
  animation: flutter 2600ms calc(900ms + var(--order) * 110ms) linear backwards;
}

.ovation i:nth-child(3n) { background: var(--paper); }
.ovation i:nth-child(5n) { background: #f0506a; }

@keyframes flutter {
  from { top: -10px; translate: 0; rotate: -720deg; }
  30% { translate: 14px; }
  65% { translate: -12px; }
}

hgroup {
  position: relative;
  padding: 0 0 1.5rem 1rem;
}

h1 {
  color: var(--paper);
  font-size: clamp(1.4rem, min(3.6vw, 5.6dvh), 2.9rem);
  font-weight: 400;
  line-height: 1;
}

h1 em {
  display: block;
  color: var(--gold);
}

hgroup p {
  margin-top: 0.6rem;
  color: #e2cdc8;
  font: italic 1rem / 1.2 var(--font-heading);
}

svg {
  position: relative;
  align-self: end;
  width: 100%;
  overflow: visible;
}

.remark {
  position: relative;
  justify-self: start;
  margin: 0 0.75rem calc(0.3 * var(--height)) -2rem;
  padding: 0.55em 0.9em;
  border-radius: 1em 1em 1em 0;
  background: var(--paper);
  color: var(--ink);
  font: italic clamp(1rem, 1.8vw, 1.3rem) / 1.2 var(--font-heading);
}

.remark::before {
  content: "";
  position: absolute;
  right: calc(100% - 1px);
  bottom: 0;
  width: 14px;
  height: 14px;
  background: inherit;
  clip-path: polygon(100% 0, 100% 100%, 0 100%);
}

.rose {
  animation: toss 800ms ease-out;
}

@keyframes toss {
  from { translate: 0 50px; scale: 2; }
  50% { translate: 0 -45px; }
}

@media (prefers-reduced-motion: reduce) {
  .rose, .spotlight, .ovation i { animation: none; }
  .stage .curtain { transition: none; }
}

@media (width < 40rem) {
  .stage {
    grid-template-columns: 1fr;
    justify-items: center;
    height: auto;
    padding-top: 1.9rem;
  }

  hgroup { padding: 0; }
  hgroup p { display: none; }
  h1 em { display: inline; }
  svg { order: 1; width: min(100%, 36dvh); }

  /* A second line would push the keys down, so a long remark may lie over the curtains. */
  .remark {
    justify-self: center;
    margin: 0.5rem -50vw 0;
    padding-block: 0.25em;
    border-radius: 1em;
    font-size: min(1rem, 4.5vw);
    font-size-adjust: ch-width 0.5;
    white-space: nowrap;
  }

  .remark::before { inset: calc(100% - 1px) 1rem auto auto; height: 8px; clip-path: polygon(0 0, 80% 0, 100% 100%); }
}

/* In the sideways layout of style.css, the stage is a booth beside the score, --top-row high. */
@media (width >= 568px) and (height < 30.625rem), (568px <= width < 40rem) and (height < 32.5rem) {
  .stage {
    container-type: inline-size;
    grid-template: auto minmax(0, 1fr) auto / minmax(0, 1fr);
    justify-items: center;
    height: auto;
    padding: 26px 0 10px;
    background:
      radial-gradient(55% 9% at 50% 92%, #ffd98a70, transparent),
      linear-gradient(transparent 83%, #2c1812 83%, #6a3f26 85%, #4a2a1a),
      radial-gradient(85% 65% at 50% 72%, #9a6a66, #55324a 55%, #2b1729);
  }

  hgroup { padding: 0; text-align: center; }
  hgroup p { display: none; }
  h1 { font-size: min(13cqw, 0.085 * var(--top-row)); }
  h1 em { display: block; }
  svg { order: 1; width: min(112%, 0.9 * var(--top-row)); max-width: none; }

  .remark {
    align-self: end;
    justify-self: end;
    margin: 0 9cqw;
    padding: 0.3em 0.7em;
    border-radius: 0.9em;
    font-size: min(7.5cqw, 0.053 * var(--top-row));
    font-size-adjust: ch-width 0.5;
    text-align: center;
    white-space: normal;
  }

  .remark::before {
    inset: calc(100% - 1px) 22cqw auto auto;
    height: 8px;
    clip-path: polygon(0 0, 80% 0, 100% 100%);
  }
}
