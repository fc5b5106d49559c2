.keepsake {
  width: min(100vw - 2rem, (100dvh - 8rem) * 620 / 720, 38rem);
  max-width: none;
  padding: 0.75rem;
  border: 0;
  background: var(--panel);
}

#keepsake {
  display: block;
  width: 100%;
}

footer {
  display: flex;
  gap: 0.75rem;
  justify-content: center;
  margin-top: 0.75rem;
}
