.thread {
  display: flex;
  flex: 1;
  flex-direction: column;
  gap: 7px;
  min-height: 0;
  padding: 12px;
  overflow-y: auto;
  scrollbar-color: var(--accent) transparent;
  scrollbar-width: thin;
}

.sent, .received {
  flex: none;
  width: auto;
  max-width: 88%;
  margin: 0;
  padding: 8px 12px;
  border-radius: 16px;
  line-height: 1.35;
  animation: arrive 0.25s backwards;
}

.sent {
  align-self: end;
  border-end-end-radius: 4px;
  background: #4a55c7;
}

.received {
  display: grid;
  align-self: start;
  gap: 1px;
  border-end-start-radius: 4px;
  background: var(--muted);
  cursor: pointer;
}

.received:hover { background: var(--accent) }
.received[aria-pressed="true"] { background: var(--friend); color: var(--ink) }
.sent + .received { animation-delay: 0.2s }
time { font-size: 0.72rem; opacity: 0.75 }

.ending {
  margin: 4px 0;
  color: var(--gold);
  font-weight: 600;
  text-align: center;
}

.ending.dead { color: var(--destructive) }

@keyframes arrive {
  from { opacity: 0; transform: scale(0.92) }
}
