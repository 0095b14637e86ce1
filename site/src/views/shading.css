path {
  fill: none;
  stroke: currentColor;
  stroke-width: 30;
}

.possible { stroke-opacity: 0.15 }
.narrowed { stroke-opacity: 0.3 }
.sparkle { stroke-width: 4 }
