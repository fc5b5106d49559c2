.stars {
  color: #57508f;
  letter-spacing: 0.06em;
  white-space: nowrap;
}

.earned { color: var(--sun); }

.hollow { display: none; }

/* A high-contrast theme gives every star one color, so they have to differ in shape. */
@media (forced-colors: active) {
  .stars,
  .earned { color: inherit; }

  .dim { display: none; }
  .hollow { display: inline; }
}
