main {
  display: grid;
  grid-template: "bar bar" auto "stage side" minmax(0, 1fr) / minmax(0, 1fr) 24rem;
  gap: 10px 14px;
  max-width: 110rem;
  height: 100dvh;
  margin: 0 auto;
  padding: 10px 14px 14px;
}

aside {
  display: flex;
  grid-area: side;
  flex-direction: column;
  overflow-y: auto;
  border: 1px solid var(--border);
  border-radius: 18px;
  background: var(--card);
}

/* The picture fills the width, unless that would leave too little room for the messages. */
@media (max-width: 900px) and (orientation: portrait) {
  main {
    --least-side: 20rem;

    grid-template:
      "bar" auto
      "stage" minmax(0, calc(100vw * 750 / 1080))
      "side" minmax(var(--least-side), 1fr) / minmax(0, 1fr);
    gap: 4px;
    padding: 4px 0 0;
  }

  aside { border-radius: 18px 18px 0 0 }
}

@media (max-width: 600px) and (orientation: portrait) {
  main { --least-side: 15rem }
}

@media (max-height: 560px) and (orientation: landscape) {
  main { grid-template-columns: minmax(0, 1fr) 20rem; gap: 2px 8px; padding: 2px 8px 6px }
}
