.pause { width: min(40rem, 100vw - 2rem); max-width: none }
header { display: flex; gap: 8px; align-items: center }
h2 { flex: 1; margin: 0; color: var(--gold); font: italic 600 1.8rem var(--font-heading) }
h3 { margin: 16px 0 0; color: var(--muted-foreground); font: 600 0.85rem var(--font-sans) }
ul { display: grid; gap: 8px; margin: 12px 0 0; padding: 0; list-style: none }
li { margin: 0 }

.sights {
  grid-template-columns: repeat(auto-fit, minmax(4.4rem, 1fr));
  font-size: 0.75rem;
  text-align: center;
}

.sights b { display: block }
svg { width: 48px; margin: auto; stroke-linecap: round; stroke-linejoin: round }

.keys { display: block; columns: 3; column-gap: 2rem; margin: 16px 0 0; font-size: 0.8rem }

@media (hover: none) and (pointer: coarse) {
  .keys { display: none }
}
