.contact-sheet {
  display: grid;
  grid-template-columns: repeat(auto-fill, minmax(4.5rem, 1fr));
  gap: 0.45rem;
  margin: 0;
  padding: 0;
  list-style: none;
}

.contact-sheet.few { grid-template-columns: repeat(auto-fill, minmax(6rem, 1fr)); }

li {
  margin: 0;
  padding: 3px 3px 0;
  border-radius: 3px;
  background: var(--paper);
  color: var(--ink);
  contain: content;
}

li.done { background: var(--sun); }

li > :global(svg),
.blank {
  display: block;
  width: 100%;
  aspect-ratio: 1;
  background: var(--panel);
}

p {
  margin: 0;
  font-size: 0.68rem;
  line-height: 1.7;
  text-align: center;
  white-space: nowrap;
}
