.keepsake {
  --width: min(100vw - 2rem, 100dvh - 14rem, 38rem);

  width: var(--width);
  max-width: none;
  padding: 0.75rem;
  border: 0;
  background: var(--panel);
}

figure {
  margin: 0;
  padding: 4.8% 4.8% 3%;
  border-radius: 6px;
  background: var(--paper);
}

figure > :global(svg) {
  display: block;
  width: 100%;
}

figcaption {
  display: grid;
  gap: 0.4em;
  margin-top: 1.2em;
  font: max(0.8rem, var(--width) * 0.029)/1.25 Georgia, serif;
  text-align: center;
}

p { margin: 0; }

.said {
  color: var(--ink);
  font-size: 1.35em;
  font-style: italic;
}

.facts { color: #6a5d73; }

.left {
  color: #08602f;
  font-weight: 700;
}

footer {
  display: flex;
  flex-wrap: wrap;
  gap: 0.75rem;
  justify-content: center;
  margin-top: 0.75rem;
}

/* On a phone that's on its side, the words and the buttons go beside the picture. */
@media (height < 34rem) and (orientation: landscape) {
  .keepsake {
    --width: min(100dvh - 2.5rem, 100vw - 18rem);

    display: grid;
    grid-template: "picture words" 1fr "picture buttons" auto / var(--width) minmax(0, 18rem);
    column-gap: 0.75rem;
    width: fit-content;
    max-width: calc(100% - 1rem);
    max-height: none;
    background: var(--paper);
  }

  figure { display: contents; }
  figure > :global(svg) { grid-area: picture; }

  figcaption {
    grid-area: words;
    align-self: center;
    margin: 0;
  }

  footer { grid-area: buttons; }
  button:focus-visible { outline-color: var(--ink); }
}
