ol {
  display: grid;
  gap: 0.4rem;
  margin: 0;
  padding: 0.7rem 0.8rem 0.7rem 2rem;
  border-radius: 14px;
  background: var(--panel);
  font-size: 0.94rem;
  line-height: 1.3;
}

li { margin: 0; }

li::marker {
  color: var(--sun);
  font-weight: 700;
}

figure {
  display: grid;
  grid-template-columns: repeat(3, minmax(0, 9rem));
  gap: 0.5rem;
  margin: 0;
}

figcaption {
  grid-column: 1 / -1;
  color: var(--faint);
  font-size: 0.9rem;
}

.example {
  padding: 4px;
  border-radius: 3px;
  background: var(--paper);
  color: var(--ink);
  font-size: 0.8rem;
  text-align: center;
}

.example > :global(svg) {
  display: block;
  width: 100%;
  margin-bottom: 3px;
}
