.landmark {
  outline: none;
  cursor: pointer;
  pointer-events: all;
  -webkit-tap-highlight-color: transparent;
}

.landmark:focus-visible > circle { stroke: white; stroke-width: 3 }
.figure { transition: scale 0.15s, opacity 0.15s }
.twin .figure { scale: 1.15 }
.faded .figure { opacity: 0.6 }

.you circle {
  fill: none;
  stroke: var(--gold);
  stroke-width: 4;
  stroke-dasharray: 0 9;
}

.you path { fill: var(--gold) }
.you text { fill: var(--ink); font-size: 17px; font-weight: 800; text-anchor: middle }

@container (max-width: 600px) {
  .figure, .you > * { scale: 1.2 }
  .twin .figure { scale: 1.35 }
}
