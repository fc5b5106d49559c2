@import "stet/look";

@palette { color: #ffd23e }

:root {
  --night: #171335;
  --panel: #262050;
  --sun: #ffd23e;
  --moon: #dfe4f5;
  --teacher: #b5dc90;
  --faint: #b3b0d8;
  --paper: #fbf6e9;
  --ink: #2b1d3a;
  --font-size: 16px;
  --font-heading: "Iowan Old Style", "Palatino Linotype", Palatino, Georgia, serif;
}

html,
body,
.page {
  background: var(--night);
  color: var(--moon);
}

/* The look's plain buttons are gray, which doesn't suit a night sky. */
.album header button:not(.primary, .plain),
dialog button:not(.primary, .plain) {
  background: #453d85;
  color: #fff;
}
