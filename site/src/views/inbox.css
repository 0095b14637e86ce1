.friends {
  display: grid;
  flex: none;
  grid-template-columns: 1fr 1fr;
  gap: 6px;
  margin: 0;
  padding: 10px;
  border-bottom: 1px solid var(--border);
  box-shadow: none;
}

.friends :global([role="tab"]) {
  display: block;
  height: auto;
  margin: 0;
  padding: 0;
  border: 0;
  border-radius: var(--radius);
  box-shadow: none;
}

.contact {
  position: relative;
  display: grid;
  grid-template: "face name battery" "face news news" / auto 1fr auto;
  gap: 0 8px;
  align-items: center;
  padding: 6px 9px 6px 7px;
  border: 2px solid transparent;
  border-radius: var(--radius);
  background: var(--popover);
  color: var(--foreground);
  line-height: 1.25;
  text-align: start;
}

.contact:hover { background: var(--accent) }

:global([aria-selected="true"]) > .contact {
  border-color: var(--friend);
  background: var(--accent);
}

.face {
  grid-area: face;
  background: var(--friend);
  color: var(--ink);
  font-weight: 700;
}

b { grid-area: name }
small { grid-area: news; color: var(--muted-foreground); font-weight: 400 }
.home small { color: var(--gold); font-weight: 700 }

/* It's pinned by the corner that's nearest the name, so it widens and swells away from that. */
.unread {
  position: absolute;
  inset: -1px calc(100% - 41px) auto auto;
  transform-origin: bottom right;
  min-width: 17px;
  border-radius: 9px;
  background: #e0294b;
  color: white;
  font: 700 11px/17px var(--font-sans);
  text-align: center;
  animation: buzz 0.12s 4 alternate;
}

@keyframes buzz {
  to { transform: scale(1.5) rotate(12deg) }
}

.battery {
  position: relative;
  display: flex;
  grid-area: battery;
  gap: 1px;
  padding: 2px;
  border: 1px solid;
  border-radius: 3px;
  color: #cfeedd;
}

.battery::after {
  content: "";
  position: absolute;
  inset: 4px -3px 4px 100%;
  background: currentColor;
}

.battery.low { color: var(--destructive) }
i { width: 4px; height: 9px; background: currentColor; opacity: 0.13; transition: opacity 0.6s }
i.full { opacity: 1 }

/* A high-contrast theme paints over backgrounds, but gives borders the color of text. */
@media (forced-colors: active) {
  i { border-left: 4px solid }
  .battery::after { border-left: 3px solid }
}

.conversation {
  display: flex;
  flex: 1;
  flex-direction: column;
  min-height: 6rem;
  margin: 0;
  padding: 0;
}

/* Under the picture, there's width to spare and little height. */
@media (600px < width <= 900px) and (orientation: portrait) {
  .friends { grid-template-columns: repeat(auto-fit, minmax(30%, 1fr)) }
}

/* With little room, the friends share one row. */
@media (max-width: 600px), (max-height: 560px) {
  .friends {
    grid-auto-columns: minmax(0, 1fr);
    grid-auto-flow: column;
    grid-template-columns: none;
    gap: 3px;
    padding: 14px 6px 6px;
  }

  .friends :global([role="tab"]) { min-width: 0 }

  .contact {
    grid-template: "name" "battery" "news" 1fr / minmax(0, 1fr);
    gap: 2px;
    justify-items: center;
    height: 100%;
    padding: 3px 0;
    text-align: center;
  }

  .face { display: none }
  b { color: var(--friend); font-size: 0.82rem }
  small { font-size: 0.66rem; white-space: normal }
  .unread { inset: auto 0 calc(100% - 2px) auto }
}
