svg {
  display: block;
  width: 100%;
}

.orbit {
  fill: none;
  stroke: #fff6e0;
  stroke-width: 3;
  stroke-dasharray: 2 11;
  stroke-linecap: round;
  opacity: 0.7;
  translate: 0 72px;
}

.glow {
  fill: #ffe27a;
  opacity: 0.17;
}

.penumbra {
  fill: #1d1650;
  opacity: 0.17;
}

.umbra,
.umbra-on-top {
  fill: #17114a;
  opacity: 0.56;
}

.sweep {
  fill: #fff;
  fill-opacity: 0.08;
  stroke: #fff;
  stroke-width: 2.5;
  stroke-opacity: 0.75;
  stroke-dasharray: 9 8;
  stroke-linejoin: round;
}

.sweep.still {
  fill-opacity: 0.2;
  stroke-opacity: 1;
}
