.landmark {
  outline: none;
  cursor: pointer;
  pointer-events: all;
  -webkit-tap-highlight-color: transparent;
}

.landmark:focus-visible > circle { stroke: white; stroke-width: 3 }
.figure { transition: scale 0.15s, opacity 0.15s }
.twin .figure, .landmark:focus-visible .figure { scale: 1.15 }
.faded .figure { opacity: 0.6 }

/* It has to be at its full size by the time that the board measures it. */
.landmark:focus-visible .figure { transition: none }

@container (max-width: 600px) {
  .figure { scale: 1.2 }
  .twin .figure, .landmark:focus-visible .figure { scale: 1.35 }
}
