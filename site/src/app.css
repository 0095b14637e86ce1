main {
  display: grid;
  grid-template: "bar bar" auto "stage side" minmax(0, 1fr) / minmax(0, 1fr) 24rem;
  gap: 10px 14px;
  max-width: 110rem;
  height: 100dvh;
  margin: 0 auto;
  padding: 10px 14px 14px;
}

aside {
  display: flex;
  grid-area: side;
  flex-direction: column;
  overflow-y: auto;
  border: 1px solid var(--border);
  border-radius: 18px;
  background: var(--card);
}

@media (max-width: 900px) and (orientation: portrait) {
  main {
    grid-template: "bar" auto "stage" auto "side" minmax(0, 1fr) / minmax(0, 1fr);
    gap: 4px;
    padding: 4px 0 0;
  }

  aside { border-radius: 18px 18px 0 0 }
}

@media (max-height: 560px) and (orientation: landscape) {
  main { grid-template-columns: minmax(0, 1fr) 20rem; gap: 2px 8px; padding: 2px 8px 6px }
}
