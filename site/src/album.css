header {
  display: flex;
  flex-wrap: wrap;
  gap: 0.75rem 1.5rem;
  align-items: center;
  padding: 1.1rem 1.5rem;
  border-radius: 14px;
  background: var(--panel);
}

.rating {
  font-size: 2.6rem;
  line-height: 1;
}

.words { flex: 1 1 18rem; }

h2 { font: 700 1.8rem var(--font-heading); }

p { margin: 0.2rem 0 0; }

.venue { color: var(--sun); }
.venue + h2 { margin-top: 0; }

header button {
  height: 2.75rem;
  padding-inline: 1.2rem;
  border-radius: 2rem;
  font-size: 1rem;
}

ul {
  display: flex;
  flex-wrap: wrap;
  gap: 1.6rem 1.4rem;
  justify-content: center;
  margin: 2rem 0;
  padding: 0;
  list-style: none;
}

li {
  position: relative;
  display: flex;
  flex-direction: column;
  gap: 0.3rem;
  width: min(var(--print-width, 13.5rem), 50% - 0.8rem);
  margin: 0;
  padding: 0.55rem 0.55rem 0.6rem;
  border-radius: 3px;
  background: var(--paper);
  box-shadow: 0 6px 18px #0008;
  color: var(--ink);
}

/* A small audience gets larger prints, in rows of three. */
ul:not(:has(li:nth-child(7))) {
  --print-width: 14.5rem;

  max-width: 52rem;
  margin-inline: auto;
}

/* This is the tape that holds a print up. */
li::before {
  content: "";
  position: absolute;
  top: -0.6rem;
  left: 35%;
  width: 30%;
  height: 1.2rem;
  background: #e6cf94c0;
  rotate: -3deg;
}

li button,
li :global(svg) {
  display: block;
  width: 100%;
  cursor: zoom-in;
}

.verdict {
  position: absolute;
  top: 0.9rem;
  right: -0.4rem;
  padding: 0.1rem 0.6rem;
  border-radius: 1rem;
  background: #b02a3c;
  color: #fff;
  font-size: 0.85rem;
}

.total .verdict {
  background: var(--sun);
  color: var(--ink);
}

.left-early {
  align-self: start;
  padding: 0 0.5rem;
  border-radius: 3px;
  background: #08602f;
  color: #fff;
  font-size: 0.8rem;
  font-weight: 700;
}

q { font: italic 1rem/1.2 var(--font-heading); }

cite {
  margin-top: auto;
  color: #6a5d73;
  font-size: 0.75rem;
  font-style: normal;
}

@media (prefers-reduced-motion: no-preference) {
  li { animation: develop 0.7s ease-out; }
}

@keyframes develop {
  from { opacity: 0; translate: 0 1.5rem; }
}
