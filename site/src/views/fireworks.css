.count {
  fill: var(--gold);
  font: italic 700 260px var(--font-heading);
  opacity: 0.35;
  text-anchor: middle;
  animation: fade 0.9s ease-out;
}

@keyframes fade {
  from { opacity: 1 }
}

.sky {
  position: absolute;
  inset: 0;
  pointer-events: none;
  animation: glow 2.5s ease-out;
}

@keyframes glow {
  10% { background: #ffe9b055 }
}

/* The display ends after a while, and leaves the paths easy to read. */
.burst {
  position: absolute;
  background: radial-gradient(closest-side, color-mix(in srgb, currentColor 35%, #0000), #0000);
  opacity: 0;
  stroke-linecap: round;
  translate: -50% -50%;
  animation: burst 3s ease-out 5;
}

@keyframes burst {
  0% { opacity: 1; transform: scale(0.03) }
  28% { opacity: 1; transform: scale(0.92) }
  65%, 100% { opacity: 0; transform: translateY(7%) scale(1.05) }
}

@media (prefers-reduced-motion: reduce) {
  .burst { opacity: 0.25 }
}
