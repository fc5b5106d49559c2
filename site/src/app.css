.page {
  /* The hall is as large as it can be while the button under it stays in the window. */
  --hall-width: max(30rem, (100dvh - 10.75rem) * 1100 / 780);

  display: grid;
  grid-template-columns: minmax(0, 1fr);
  gap: 0.75rem;
  max-width: calc(var(--hall-width) + 26rem);
  margin: 0 auto;
  padding: 0.75rem 1.25rem 1rem;
}

header {
  display: flex;
  flex-wrap: wrap;
  gap: 0.5rem 1rem;
  align-items: center;
  min-height: 3rem;
}

h1 {
  margin-inline-end: auto;
  color: var(--sun);
  font-size: 1.9rem;
}

h1 small {
  color: var(--moon);
  font-size: 0.68em;
  font-style: italic;
  font-weight: 400;
}

main > :global([role="tabpanel"]) {
  margin: 0;
  padding: 0;
}

.theater {
  display: grid;
  grid-template: "hall programme" auto "console programme" 1fr / minmax(0, var(--hall-width)) minmax(17rem, 1fr);
  gap: 0.9rem 1.5rem;
}

.hall {
  grid-area: hall;
  position: relative;
  overflow: hidden;
  border-radius: 14px;
}

.console {
  grid-area: console;
  display: grid;
  grid-template-columns: minmax(0, 1fr) minmax(16rem, 36%);
  gap: 0.9rem 1.5rem;
  align-items: center;
  align-self: start;
}

.theater > :global(.programme) { grid-area: programme; }

@media (width < 62rem) {
  .page { --hall-width: calc((100dvh - 14.5rem) * 1100 / 780); }
  .console { grid-template-columns: minmax(0, 1fr); }
}

@media (width < 62rem) and (orientation: portrait), (width < 40rem) and (height >= 34rem), (width < 35rem) {
  .page {
    --hall-width: max(15rem, (100dvh - 16.5rem) * 1100 / 780);

    max-width: none;
    padding-inline: 0.75rem;
  }

  header { column-gap: 0; }
  h1 { font-size: clamp(1.3rem, 6.6vw, 1.9rem); }

  .theater { grid-template: "hall" "console" "programme" / minmax(0, 1fr); }
  .theater > :global(.programme) { margin-top: 0.5rem; }

  .hall {
    justify-self: center;
    width: min(100% + 1.5rem, var(--hall-width));
    border-radius: 0;
  }
}

/* On a phone that's on its side, the button goes beside the hall. */
@media (height < 34rem) and (width >= 35rem) {
  .page {
    --hall-width: calc((100dvh - 4.5rem) * 1100 / 780);

    gap: 0.4rem;
    padding: 0.4rem 0.75rem 1rem;
  }

  header { flex-wrap: nowrap; }
  h1 { font-size: clamp(1.1rem, 3.4vw, 1.9rem); }

  .theater {
    grid-template-areas: "hall console" "hall programme";
    column-gap: 1rem;
  }

  .console { grid-template-columns: minmax(0, 1fr); }
  .hall { align-self: start; }
}
