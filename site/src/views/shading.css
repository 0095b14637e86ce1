path {
  fill: none;
  stroke: currentColor;
  stroke-width: 30;
}

.possible { stroke-opacity: 0.15 }
.narrowed { stroke-opacity: 0.3 }
.rim { stroke: var(--ink); stroke-opacity: 0.6; stroke-width: 6 }
.sparkle { stroke-width: 4 }
