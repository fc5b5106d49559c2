.stars {
  color: #57508f;
  letter-spacing: 0.06em;
  white-space: nowrap;
}

.earned { color: var(--sun); }
