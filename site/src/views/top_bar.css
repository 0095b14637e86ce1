header {
  display: grid;
  grid-area: bar;
  grid-template-columns: 1fr auto 1fr;
  gap: 12px;
  align-items: center;
}

h1, p { margin: 0; white-space: nowrap }
h1 { font: italic 600 1.4rem var(--font-heading) }

.time {
  color: var(--gold);
  font-size: 1.9rem;
  font-variant-numeric: tabular-nums;
  font-weight: 700;
  line-height: 1.2;
}

.time.late { color: var(--destructive) }

.tools {
  display: flex;
  gap: 4px;
  align-items: center;
  justify-content: end;
}

.score { margin-inline-end: 8px; font-weight: 600 }

.parade-news {
  display: flex;
  gap: 6px;
  align-items: center;
  margin-inline-end: auto;
  color: var(--muted-foreground);
  font-variant-numeric: tabular-nums;
}

@media (max-width: 1000px) {
  header { grid-template-columns: auto 1fr; padding-inline: 10px 4px }
  h1 { display: none }
}

@media (max-width: 680px) {
  header { gap: 8px }
  .time { font-size: 1.4rem }
  .tools { display: grid; grid-auto-flow: column; grid-template: auto auto / 1fr; gap: 0 }
  .score { grid-area: 1 / 1; margin: 0; font-size: 0.875rem; line-height: 1.2 }
  .parade-news { grid-area: 2 / 1; font-size: 0.75rem }
  .parade-news :global(svg) { display: none }
  button { grid-row: span 2 }
}

/* The four buttons share what the time and the news leave. */
@media (max-width: 420px) {
  .time { font-size: 1.15rem }
  .parade-news { font-size: 0.7rem }
  button { min-width: 0; max-width: calc((100vw - 13rem) / 4) }
}
