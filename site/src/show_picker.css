.all-shows {
  flex: none;
  height: 2.75rem;
  padding-inline: 1.2rem;
  border-radius: 2rem;
  background: #453d85;
  color: #fff;
  font-size: 1rem;
}

.picker {
  width: min(100vw - 1rem, 46rem);
  max-width: none;
  padding: 0 0.75rem 0.75rem;
  scroll-padding-top: 4rem;
  border: 0;
  background: var(--night);
  color: var(--moon);
}

header {
  position: sticky;
  top: 0;
  display: flex;
  gap: 0.5rem;
  align-items: center;
  justify-content: space-between;
  margin: 0;
  padding-block: 0.6rem;
  background: var(--night);
}

h2 { font: 700 1.05rem var(--font-heading); }

.shows {
  display: grid;
  gap: 0.25rem;
  margin: 0.25rem 0 0;
}

.shows button {
  display: grid;
  justify-items: center;
  gap: 0;
  min-height: 2.75rem;
  padding: 0.25rem 0;
  border-radius: 8px;
  background: var(--panel);
  color: var(--faint);
  font-size: 0.8rem;
  line-height: 1.2;
}

.shows b { font-size: 1rem; }
.shows .won { color: #fff; }
.shows [aria-current="true"] { box-shadow: inset 0 0 0 2px var(--sun); }

p {
  margin: 0.6rem 0 0;
  color: var(--faint);
  font-size: 0.9rem;
}
