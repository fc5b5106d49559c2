.sheet {
  container-type: inline-size;
  display: grid;
  grid-template-columns: minmax(0, 1fr) auto;
  gap: 0.5rem 0.75rem;
  align-items: baseline;
}

p { margin: 0; }

.lyric {
  /* The longest line takes up to 16 ems, and has to leave room for the clock. */
  font: italic min(clamp(1.05rem, 1.9vw, 1.5rem), (100cqi - 4.75rem) / 16) var(--font-heading);
  white-space: nowrap;
}

.sung { color: var(--sun); }

.time-left {
  color: var(--faint);
  font-variant-numeric: tabular-nums;
  white-space: nowrap;
}

.track {
  position: relative;
  grid-column: 1 / -1;
  margin-right: 0.7rem;
  border-radius: 1rem;
  background: #3a3370;
}

.played {
  height: 0.5rem;
  border-radius: 1rem;
  background: var(--moon);
}

.teachers-mark {
  position: absolute;
  inset-block: -0.3rem;
  border: 2px solid var(--teacher);
  border-radius: 4px;
}

.track-star {
  position: absolute;
  top: 50%;
  translate: -50% -55%;
  color: var(--sun);
  font-size: 1.4rem;
  line-height: 1;
  text-shadow: 0 0 3px var(--night), 0 0 3px var(--night);
}

.track-star.passed { color: #57508f; }

/* A high-contrast theme drops backgrounds and shadows, unless they're in its own colors. */
@media (forced-colors: active) {
  .track {
    forced-color-adjust: none;
    outline: 1px solid CanvasText;
    background: Canvas;
  }

  .played { background: CanvasText; }
  .teachers-mark { border-color: CanvasText; }

  .track-star {
    color: CanvasText;
    text-shadow: none;
    -webkit-text-stroke: 4px Canvas;
    paint-order: stroke;
  }

  .track-star.passed {
    color: Canvas;
    -webkit-text-stroke: 3px CanvasText;
  }
}
