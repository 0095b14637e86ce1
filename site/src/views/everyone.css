/* A cell is 6.7 units wide, so a dark edge stops just short of the next cell's mark. */
.edge { stroke: var(--ink); stroke-width: 7.3 }
.mark { stroke: currentColor; stroke-width: 6 }
.hole { stroke: var(--ink); stroke-width: 3 }

.chosen .edge { stroke-width: 12 }
.chosen .mark { stroke-width: 10 }
.chosen .hole { stroke-width: 5.4 }
