path {
  fill: none;
  stroke: currentColor;
  stroke-width: 30;
}

/* The cloud is nearly opaque, so that the crowd fades under it, and it leaves a bright outline. */
.cloud { opacity: 0.8 }
.outline { stroke-width: 33 }
.possible { stroke: color-mix(in srgb, currentColor 34%, var(--ink)); stroke-width: 28.6 }
.bright-dots-tint { stroke-opacity: 0.25 }
.rim { stroke: var(--ink); stroke-width: 10.5 }
.bright-dots { stroke-width: 7 }
.small-rim { stroke: var(--ink); stroke-width: 6.5 }
.small-bright-dots { stroke-width: 4.5 }

@container (max-width: 600px) {
  .rim { stroke-width: 15 }
  .bright-dots { stroke-width: 10 }
}
