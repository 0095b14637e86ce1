.stage {
  container-type: size;
  grid-area: stage;
  display: grid;
  place-items: center;
}

.frame, .board {
  width: min(100cqw, 100cqh * 1080 / 750);
  border-radius: var(--radius);
  overflow: hidden;
}

.board {
  position: relative;
  aspect-ratio: 1080 / 750;
  user-select: none;
}
