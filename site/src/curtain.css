.curtain {
  display: grid;
  gap: 0;
  place-content: center;
  height: 2.75rem;
  padding-inline: 1.2rem;
  border-radius: 2rem;
  background: #b02a3c;
  color: #fff;
  font-size: 1rem;
  font-weight: 700;
  line-height: 1.1;
}

.curtain:disabled {
  background: var(--panel);
  color: var(--faint);
  opacity: 1;
}

.curtain small {
  color: inherit;
  font-weight: 400;
}

.curtain-waits { color: var(--faint); }
