.holdable {
  cursor: pointer;
  touch-action: none;
  user-select: none;
  -webkit-user-select: none;
  -webkit-touch-callout: none;
  -webkit-tap-highlight-color: transparent;
}

.hold {
  display: block;
  width: 100%;
  height: 3.75rem;
  padding: 0 1rem;
  border-radius: 2rem;
  background: var(--sun);
  box-shadow: 0 5px 0 #b9811a;
  color: var(--ink);
  font: 700 1.2rem var(--font-sans);
  text-align: center;
  outline-offset: 4px;
}

.hold.lesson:not(.held) {
  background: var(--teacher);
  box-shadow: 0 5px 0 #5d7d42;
}

.hold.held {
  background: var(--moon);
  box-shadow: 0 1px 0 #7f89b5;
  translate: 0 4px;
}

.hold[aria-disabled="true"] {
  opacity: 0.6;
  cursor: default;
}

.side-buttons { display: flex; }
