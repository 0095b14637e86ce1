.trails { filter: drop-shadow(0 0 3px black) }

.trail {
  fill: none;
  stroke: currentColor;
  stroke-width: 4;
  stroke-dasharray: 1 1;
  animation: draw 3s ease-in-out backwards;
}

@keyframes draw {
  from { stroke-dashoffset: 1 }
}

.start { fill: var(--ink); stroke: currentColor; stroke-width: 3 }
.person { transition: transform 80ms linear, translate 80ms linear }
.person :is(circle, path) { fill: currentColor; stroke: var(--ink); stroke-width: 2 }
.person path { fill: white }
.person text { fill: var(--ink); font-size: 14px; font-weight: 800; text-anchor: middle }
.dancing { animation: hop 0.4s ease-out infinite alternate }

@keyframes hop {
  to { translate: 0 -5px }
}

@container (max-width: 600px) {
  .person { translate: var(--extra-shift) }
  .person > g { scale: 1.6 }
  .trail { stroke-width: 6 }
}
