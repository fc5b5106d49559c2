.programme {
  display: flex;
  flex-direction: column;
  gap: 0.9rem;
}

.billing {
  display: flex;
  gap: 0.5rem;
  align-items: start;
  justify-content: space-between;
}

.tour-buttons {
  display: grid;
  flex: none;
  gap: 0.5rem;
}

/* In the song, Curtain takes the place of a button that can't be used then, so it needs no room. */
.tour-buttons > :global(.curtain + .all-shows:disabled) { display: none; }

hgroup p {
  color: var(--sun);
  font-size: 0.8rem;
  font-weight: 700;
  letter-spacing: 0.12em;
  text-transform: uppercase;
}

h2 { font: 700 1.6rem var(--font-heading); }

p { margin: 0; }

.record { color: var(--faint); }

.lesson { color: var(--teacher); }

.lost {
  display: block;
  color: #ffb3a7;
}

.tally strong {
  color: var(--sun);
  font-size: 1.4rem;
}
