.score {
  /* A step is the height of one degree, and the staff has fourteen. The room above them is for
     brackets, and the room below is for the lowest note and the two names. */
  --headroom: 36px;
  --footroom: 18px;
  --staff-height: calc(clamp(150px, 26.25dvh, 270px) + var(--headroom));
  --step: calc((var(--staff-height) - var(--headroom) - var(--footroom)) / 14);
  --credit: #6b3a9c;
  position: relative;
  padding: 0.5rem 0.75rem 0.75rem;
  border-radius: 8px;
  background: var(--paper);
  box-shadow: inset 0 0 50px #b88a3c30;
  color: var(--ink);
}

.example {
  opacity: 0.75;
}

.staff {
  position: relative;
  height: var(--staff-height);
  margin-left: 2.25rem;
  background: linear-gradient(#33222b0f 1px, transparent 0) 0 var(--headroom) / 100% var(--step);
}

.home-line, .note, .bracket {
  position: absolute;
  top: calc(var(--headroom) + (7 - var(--degree)) * var(--step));
}

.home-line {
  width: 100%;
  border-top: 1px solid #33222b55;
}

.home-line span {
  position: absolute;
  right: 100%;
  translate: -5px -58%;
  color: var(--faded-ink);
  font: italic 0.85rem var(--font-heading);
}

.bar-line {
  position: absolute;
  height: 100%;
  border-left: 3px double #33222b55;
  font-size: 0.65rem;
  font-weight: 700;
  letter-spacing: 0.12em;
  text-transform: uppercase;
}

/* The names are below the lowest note, so that no note can cover one. */
.bar-line span {
  position: absolute;
  top: calc(var(--headroom) + 14 * var(--step) + 12px);
  line-height: 1.2;
}

.bar-line span:first-child { right: 0.7rem; color: var(--player); }
.bar-line span:last-child { left: 0.6rem; color: var(--maestro); }

/* Whatever has the motif's shape is gold, on both sides of the bar line. */
.role-motif, .role-borrowed, .role-echo { --fill: var(--gold); --line: var(--deep-gold); --text: var(--ink); }
.role-plain { --fill: var(--player); --line: var(--player); --text: white; }
.role-ending { --fill: var(--maestro); --line: var(--maestro); --text: white; }

.note {
  container-type: inline-size;
  translate: 0 -50%;
}

.note span {
  display: block;
  height: 18px;
  margin-inline: 1px;
  border: 1px solid var(--line);
  border-radius: 9px;
  background: var(--fill);
  color: var(--text);
  font-size: 12px;
  font-weight: 600;
  line-height: 15px;
  text-align: center;
  transition: scale 200ms, box-shadow 400ms;
}

.unheard span {
  border-style: dashed;
  background: var(--paper);
  color: var(--line);
}

.sounding span {
  box-shadow: 0 0 0 5px color-mix(in srgb, var(--fill) 40%, transparent);
  scale: 1.15;
  transition-duration: 40ms;
}

/* A finale's notes are so wide that one would swell over the next. */
.finale .sounding span {
  scale: none;
}

.bracket {
  container-type: inline-size;
  height: 6px;
  translate: 0 -19px;
  color: var(--line);
  font: italic 600 15px / 1.15 var(--font-heading);
}

.bracket::before {
  content: "";
  position: absolute;
  inset: 0 2px;
  border: 2px solid;
  border-bottom: 0;
  border-radius: 3px 3px 0 0;
}

.bracket.role-motif::before {
  border-top-style: dotted;
}

.bracket span {
  /* A label is centered if it fits. If not it spills to the right, away from the brackets before. */
  --indent: max(0px, 50cqw - 50%);
  position: absolute;
  bottom: 100%;
  left: 0;
  translate: var(--indent) -1px;
  white-space: nowrap;
  text-shadow: 2px 0 2px var(--paper), -2px 0 2px var(--paper), 0 0 3px var(--paper);
}

.short {
  display: none;
}

/* A bracket is measured in its own font's figures, so that a wider font waits for a wider bracket. */
@container (width < 12.5ch) {
  .long { display: none; }
  .bracket .short { display: block; font-size: min(13px, 3.75vw); }
}

/* Here "borrowed" may be wider than its bracket. So it stands on a stem, above all of the player's
   notes and brackets, and stops short of the bar line. */
@container (width < 9ch) {
  .role-borrowed .short, .bracket.role-borrowed::after {
    --stem: calc((var(--call-top) - var(--degree)) * var(--step) + 5px);
  }

  .role-borrowed .short {
    margin-bottom: var(--stem);
    translate: min(var(--indent), var(--widths-to-bar-line) * 100cqw - 100% - 2px) 0;
  }

  .bracket.role-borrowed::after {
    content: "";
    position: absolute;
    bottom: 100%;
    left: calc(50% - 1px);
    height: var(--stem);
    border-left: 2px solid;
  }
}

@container (width < 23px) {
  .note span { height: 12px; font-size: 0; }
}

/* The brackets are all above their notes, and the player's notes never go below home. So a credit
   is marked below home, and each of its notes has a thread down to it. */
.credit {
  container-type: inline-size;
  position: absolute;
  top: calc(var(--headroom) + 7 * var(--step) + 12px);
  height: 5px;
  border: 2px solid;
  border-top: 0;
  border-radius: 0 0 3px 3px;
  color: var(--credit);
  font: italic 600 clamp(12px, 1.1 * var(--step), 15px) / 1.15 var(--font-heading);
}

.credit span {
  position: absolute;
  top: calc(100% + 2px);
  left: 0;
  width: max-content;
  max-width: calc(var(--widths-to-bar-line) * (100cqw + 4px) - 6px);
  translate: max(0px, 50cqw - 50%) 0;
}

.credited::after {
  content: "";
  position: absolute;
  top: 100%;
  left: calc(50% - 1px);
  height: calc(var(--degree) * var(--step) + 15px - 50%);
  border-left: 2px dotted var(--credit);
  opacity: 0.6;
}

.pause {
  position: absolute;
  top: calc(var(--headroom) + 2.5 * var(--step));
  right: 0;
  color: var(--faded-ink);
  font: italic clamp(0.95rem, 2vw, 1.2rem) var(--font-heading);
  text-align: center;
}

.meter {
  width: 8rem;
  height: 4px;
  margin: 0.5rem auto;
  background: #33222b20;
}

.meter div {
  height: 100%;
  background: var(--maestro);
  transform-origin: left;
  animation: fill linear;
}

@keyframes fill {
  from { scale: 0 1; }
}

@media (width < 40rem) {
  .score { padding-inline: 0.4rem; }
  .staff { margin-left: 0.8rem; }
  .home-line span { translate: 2px -50%; rotate: 180deg; writing-mode: vertical-rl; }
}

/* In the sideways layout of style.css, the score is --top-row high. The staff has what's left by
   the padding and the comment. */
@media (width >= 568px) and (height < 30.625rem), (568px <= width < 40rem) and (height < 32.5rem) {
  .score { --staff-height: calc(var(--top-row) - 62px); padding: 6px 6px 0; }
  .staff { margin-left: 0.8rem; }
  .home-line span { translate: 2px -50%; rotate: 180deg; writing-mode: vertical-rl; }
}

/* A high-contrast theme drops the glow of a note and the color of the meter. */
@media (forced-colors: active) {
  .sounding span, .meter div {
    forced-color-adjust: none;
    border-color: CanvasText;
    background: CanvasText;
    box-shadow: none;
    color: Canvas;
  }
}

/* The comment has four layouts, and a window gets just one of them, so none overrides another. Each
   says where the comment goes, and how it makes room for a credit, which may need one more line.
   Where there's no line to spare, font-size-adjust sets a wide font smaller. */

.comment {
  font: var(--size) / var(--leading) var(--font-heading);
}

.comment strong {
  display: block;
  font-size: 1.08em;
}

.score:has(.credit) .comment span {
  display: block;
}

/* 1. In the sideways layout of style.css, it has what's left of the paper under the staff. */
@media (width >= 568px) and (height < 30.625rem), (568px <= width < 40rem) and (height < 32.5rem) {
  .comment {
    --size: clamp(12px, 1.5vw, 14px);
    --leading: 1.2;
    margin: 8px 0 0 1rem;
    font-size-adjust: ch-width 0.5;
    text-align: center;
  }

  .score:has(.credit) .comment { --size: clamp(11px, 1.4vw, 13px); --leading: 1.15; }
}

/* In any other window its height is fixed, so that the keys never move under a finger. */
@media not (((width >= 568px) and (height < 30.625rem)) or ((568px <= width < 40rem) and (height < 32.5rem))) {
  .score:has(.credit) .comment { translate: 0 -2px; font-size-adjust: ch-width 0.5; }

  /* 2. In a narrow one, it has three lines under the staff. */
  @media (width < 40rem) {
    .comment {
      --size: min(14px, 3.7vw);
      --leading: 1.25;
      height: 3.8em;
      margin-top: 0.6rem;
      font-size-adjust: ch-width 0.5;
      text-align: center;
    }

    .score:has(.credit) .comment { --leading: 1.05; }
  }

  /* 3. In one of middling width, it has two. */
  @media (40rem <= width < 64rem) {
    .comment {
      --size: min(15px, 2.15vw);
      --leading: 1.25;
      height: 2.6em;
      margin-top: 0.6rem;
      text-align: center;
    }

    .score:has(.credit) .comment { --leading: 1.05; }

    @media (width < 52rem) {
      .comment { font-size-adjust: ch-width 0.5; }
    }
  }

  /* 4. In a wide one, it's on the staff. The player's notes never go below home, which leaves that
     corner free as far as “You”. */
  @media (width >= 64rem) {
    .comment {
      --size: min(15px, 2.15vw);
      --leading: 1.25;
      position: absolute;
      top: calc(var(--headroom) + 9.2 * var(--step));
      left: 4rem;
      width: calc(43% - 5rem);
      height: 2.6em;
      margin: 0;
      text-align: left;
    }

    .score:has(.credit) .comment {
      --size: min(15px, 1.15 * var(--step));
      --leading: 1.15;
      top: calc(var(--headroom) + 8.1 * var(--step) + 34px);
    }

    @media (width < 72rem) and (height < 47rem) {
      .comment { font-size-adjust: ch-width 0.5; }
    }
  }
}
