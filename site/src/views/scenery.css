.side {
  fill: #d9d4f5;
  font: 600 17px var(--font-heading);
  letter-spacing: 4px;
  text-anchor: middle;
  text-transform: uppercase;
}

.crowd { animation: sway 1.4s ease-in-out infinite alternate }
.crowd.faint { opacity: 0.35 }

@keyframes sway {
  from { transform: translate(-0.08%, 0.1%) }
  to { transform: translate(0.08%, -0.15%) }
}

@container (max-width: 600px) {
  .side { font-size: 25px; letter-spacing: 1px }
}
