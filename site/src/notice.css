.notice {
  position: absolute;
  top: 1.5%;
  left: 50%;
  translate: -50%;
  margin: 0;
  padding: 0.3em 1em;
  border-radius: 1rem;
  background: color-mix(in srgb, var(--night) 88%, transparent);
  font: 700 clamp(1.1rem, 3vw, 2rem) var(--font-heading);
  white-space: nowrap;
}

/* This one is up while the song plays, so it keeps clear of the sun and lets presses through. */
.notice.slim {
  padding-block: 0.1em;
  font-size: clamp(0.8rem, min(2.2vw, 3.2dvh), 1.4rem);
  pointer-events: none;
}
