.range {
  fill: #ffffff08;
  stroke: #ffffff70;
  stroke-width: 1.5;
  stroke-dasharray: 5 7;
}

.rays { stroke: white; stroke-opacity: 0.55 }
.rays.many { stroke-opacity: 0.22; stroke-width: 0.8 }
.odds rect { fill: white; stroke: var(--ink); stroke-width: 2 }
.odds text { fill: var(--ink); font-size: 18px; font-weight: 800; text-anchor: middle }

@container (max-width: 600px) {
  .odds > * { scale: 1.7 }
}
