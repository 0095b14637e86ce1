.edge { stroke: var(--ink); stroke-width: var(--edge) }
.mark { stroke: currentColor; stroke-width: var(--size) }
.hole { stroke: var(--ink); stroke-width: calc(var(--size) / 2) }

/* Places are 6.7 units apart, or 10 if they're roomy. No edge reaches the mark in the next one. */
g { --size: 6; --edge: 7.3 }
.roomy { --size: 7.5; --edge: 9.6 }
.many { --size: 5.4; --edge: 6.6 }
.chosen { --size: 10; --edge: 12 }

/* Among a few marks, size alone wouldn't set the chosen friend's apart. */
.chosen:not(.many) .edge { stroke: white; stroke-width: 12.5 }
