.week :global([role="tablist"]) {
  display: flex;
  gap: 0.3rem;
  border: 0;
  box-shadow: none;
  overflow: visible;
}

.week :global([role="tab"]) {
  display: grid;
  flex: 1;
  gap: 0;
  justify-items: center;
  height: auto;
  margin: 0;
  padding: 0.3rem clamp(0.3rem, 1.2vw, 0.75rem);
  border: 0;
  border-radius: 10px;
  color: var(--faint);
  font-size: 0.8rem;
  line-height: 1.25;
}

.week :global([role="tab"][aria-selected="true"]) {
  background: var(--panel);
  box-shadow: inset 0 0 0 2px var(--sun);
  color: #fff;
}

.day {
  font-size: 0.9rem;
  font-weight: 700;
}

.shows-won {
  font-size: 0.7rem;
  line-height: 1rem;
  white-space: nowrap;
}

/* The tabs are set close wherever they might otherwise push the header onto another line. */
@media (width < 62rem), (height < 34rem) {
  .week :global([role="tablist"]) { gap: 0; }
  .week :global([role="tab"]) { padding-inline: clamp(0.15rem, 1.4vw - 0.33rem, 0.4rem); }
}

@media (width < 35rem), (width < 40rem) and (height >= 34rem), (width < 48rem) and (orientation: portrait) {
  .week {
    order: 1;
    width: 100%;
  }
}
