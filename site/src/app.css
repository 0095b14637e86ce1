main {
  display: grid;
  grid-template: "bar bar" auto "stage side" minmax(0, 1fr) / minmax(0, 1fr) 24rem;
  gap: 10px 14px;
  max-width: 110rem;
  height: 100dvh;
  margin: 0 auto;
  padding: 10px 14px 14px;
}

aside {
  display: flex;
  grid-area: side;
  flex-direction: column;
  overflow-y: auto;
  border: 1px solid var(--border);
  border-radius: 18px;
  background: var(--card);
}
