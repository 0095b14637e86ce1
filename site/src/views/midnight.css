section { flex: none; padding: 12px 14px }
h2, p { margin: 0 }
h2 { outline: none; color: var(--gold); font: italic 600 2rem/1.1 var(--font-heading) }

.verdict {
  display: grid;
  gap: 8px;
  background: linear-gradient(120deg, #3b2566, #1f2346);
}

.rewind {
  display: grid;
  grid-template-columns: auto 1fr;
  gap: 8px 12px;
  align-items: center;
  border-top: 1px solid var(--border);
  background: var(--popover);
}

.rewind p { grid-column: 1 / -1; color: var(--muted-foreground) }
input { width: 100% }
.row button:not(.primary), .rewind button { background: var(--accent) }
