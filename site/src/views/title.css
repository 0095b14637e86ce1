.title {
  display: grid;
  gap: 13px;
  margin-block: auto;
  padding: 20px 24px;
  font-size: 0.95rem;
  line-height: 1.45;
}

h1, p { margin: 0 }
h1 { color: var(--gold); font: italic 600 2.8rem/1.02 var(--font-heading) }
small { display: block; color: inherit }

.date {
  color: var(--muted-foreground);
  font-size: 0.72rem;
  letter-spacing: 0.1em;
  text-transform: uppercase;
}

.sample {
  padding: 9px 14px;
  border-radius: 16px 16px 16px 4px;
  color: var(--ink);
  rotate: -1.2deg;
}

.sample small { font-weight: 700 }
.nights { display: grid; gap: 8px }

.night {
  justify-content: space-between;
  height: auto;
  padding: 8px 14px;
  font-size: 1rem;
  line-height: 1.3;
  text-align: start;
}

.night:not(.primary) { border-color: var(--border); background: var(--muted) }
.night:not(.primary):hover { background: var(--accent) }
.night small { font-weight: 400 }
.best { width: 6rem; margin-inline-start: auto; text-align: end; white-space: normal }
.which { color: var(--muted-foreground); font-size: 0.85rem; text-align: center }

@media (max-width: 600px), (max-height: 680px) {
  .title { gap: 9px; padding: 12px 16px; font-size: 0.875rem; line-height: 1.35 }
  h1 { font-size: 1.85rem }
  .date { display: none }
  .nights { gap: 5px }
  .night { padding-block: 4px }
}
