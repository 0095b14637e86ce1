.stage {
  container-type: size;
  grid-area: stage;
  display: grid;
  place-items: center;
}

.frame, .board {
  width: min(100cqw, 100cqh * 1080 / 750);
  border-radius: var(--radius);
  overflow: hidden;
}

/* What counts as a small picture goes by this, since the stage may be wider. */
.frame { container-type: inline-size }

.board {
  position: relative;
  aspect-ratio: 1080 / 750;
  user-select: none;
}

/* Over the rooftops, since the river is too narrow to keep them off the paving. */
.frame :global(.zoomable-buttons) { inset: 6px 8px auto auto }

/* On a small picture the zoom buttons would cover the paving, and fingers can pinch instead. */
@container (max-width: 600px) {
  .frame :global(button) { display: none }
}
