.sheet {
  display: grid;
  grid-template-columns: 1fr auto;
  gap: 0.5rem 0.75rem;
  align-items: baseline;
}

p { margin: 0; }

.lyric {
  font: italic clamp(1.05rem, 1.9vw, 1.5rem) var(--font-heading);
  white-space: nowrap;
}

.sung { color: var(--sun); }

.time-left {
  color: var(--faint);
  font-variant-numeric: tabular-nums;
  white-space: nowrap;
}

progress {
  grid-column: 1 / -1;
  width: 100%;
  height: 0.5rem;
}
