.you circle {
  fill: none;
  stroke: var(--gold);
  stroke-width: 4;
  stroke-dasharray: 0 9;
}

.you path { fill: var(--gold) }
.you text { fill: var(--ink); font-size: 17px; font-weight: 800; text-anchor: middle }

@container (max-width: 600px) {
  .you > * { scale: 1.2 }
}
