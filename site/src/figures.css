.player { --coat: #2899a1; --sleeve: #1c7d87; --skin: #cf9466; --breeches: #27455a; }
.maestro { --coat: #c23a58; --sleeve: #9e2845; --skin: #f4cba8; --breeches: #33203c; }

.coat { fill: var(--coat); }
.skin { fill: var(--skin); }
.breeches { fill: var(--breeches); }
.linen { fill: #fff8ea; }
.brass { fill: var(--gold); }
.leather { fill: #20141a; }
.hair { fill: #38201a; }
.wig { fill: #f6f1ea; stroke: #c9bfba; }

.sleeve, .line, .gilt {
  fill: none;
  stroke-linecap: round;
  stroke-linejoin: round;
}

.sleeve { stroke: var(--sleeve); stroke-width: 13; }
.line { stroke: #40241e; stroke-width: 1.5; }
.gilt { stroke: var(--gold); stroke-width: 4; }

.torso, .head, .arm, .free-arm, .tails {
  transition: rotate 220ms ease-out;
}

.torso { transform-origin: 0 -76px; }
.tails { transform-origin: -8px -78px; }
.head { transform-origin: 2px -144px; }
.arm, .free-arm { transform-origin: -3px -128px; }

/* The stage sets --bow. The rest of the body follows the hip. */
.bowing .torso { rotate: var(--bow); }
.bowing .head { rotate: calc(var(--bow) * 0.1); }
.bowing .free-arm { rotate: calc(20deg + var(--bow) * 0.55); }
.bowing .tails { rotate: calc(var(--bow) * 0.7); }
.bowing * { transition-duration: 500ms; }

/* At a curtain call they rise three times, and each time return to the bow that they had. */
:global(.curtain-call) :is(.torso, .head, .free-arm, .tails) {
  animation: rise 2400ms ease-in-out 3;
}

@keyframes rise {
  35%, 55% { rotate: 0deg; }
}

.listening .torso { rotate: 4deg; }
.listening .head { rotate: -7deg; }
.playing .torso { rotate: var(--sway); }

.figure:not(.playing) .arm { rotate: 32deg; }
.figure.maestro:not(.playing) .arm { rotate: 52deg; }

.bowing .open-eye, .figure:not(.bowing) .shut-eye {
  display: none;
}

.fallen {
  animation: fall 700ms ease-in;
}

@keyframes fall {
  from { translate: -50px -170px; rotate: -40deg; }
  80% { translate: 0 0; }
  90% { translate: 0 -6px; }
}

@media (prefers-reduced-motion: reduce) {
  .figure *, :global(.curtain-call) .figure * { transition: none; animation: none; }
}
