.edge { stroke: var(--ink); stroke-width: var(--edge) }
.mark { stroke: currentColor; stroke-width: var(--size) }
.hole { stroke: var(--ink); stroke-width: calc(var(--size) / 2) }

/* Places are 6.7 units apart, or 10 if they're roomy. No edge reaches the mark in the next one. */
g { --size: 6; --edge: 7.3 }
.roomy { --size: 7.5; --edge: 9.6 }
.many { --size: 5.4; --edge: 6.6 }
.chosen { --size: 10; --edge: 12 }

/* Among a few marks, size alone wouldn't set the chosen friend's apart. */
.chosen:not(.many) .edge { stroke: white; stroke-width: 12.5 }

/* These are on the YOU sign, whose word has to show between them. */
.small-edge { stroke: var(--ink); stroke-width: calc(var(--small) + 0.8) }
.small-mark { stroke: currentColor; stroke-width: var(--small) }
.small-hole { stroke: var(--ink); stroke-width: calc(var(--small) / 2) }
g { --small: 3.5 }
.chosen { --small: 5 }
