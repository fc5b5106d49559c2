svg {
  display: block;
  width: 100%;
}

.orbit {
  fill: none;
  stroke: #fff6e0;
  stroke-width: 3;
  stroke-dasharray: 2 11;
  stroke-linecap: round;
  opacity: 0.7;
  translate: 0 72px;
}

.glow {
  fill: #ffe27a;
  opacity: 0.17;
}
