.curls {
  stroke-width: 10;
  stroke-dasharray: 0 9.42;
  stroke-linecap: round;
}

.case { fill: #1a1530; }
.sky { fill: #4a63cf; }
.sun-seen { fill: #ffd23e; }
.moon-seen { fill: #cdd4ee; }

.halo {
  fill: #fff;
  stroke: #1a1530;
  stroke-width: 1.5;
  opacity: 0;
}

.in-reach .halo { opacity: 1; }

.done .case { fill: #ffd23e; }
.done .sky { fill: #120f2b; }

.done .moon-seen {
  fill: #120f2b;
  stroke: #fff3c4;
  stroke-width: 260;
  paint-order: stroke;
}

.tick {
  fill: none;
  stroke: #fff;
  stroke-width: 2.5;
  stroke-linecap: round;
  stroke-linejoin: round;
}

.flash {
  fill: #fff;
  opacity: 0;
}

@media (prefers-reduced-motion: no-preference) {
  .flash { animation: flash 0.5s ease-out; }
  .sitter { animation: sit-down 0.4s ease-out; }
}

@keyframes flash {
  from { opacity: 0.85; scale: 0.4; }
}

@keyframes sit-down {
  from { opacity: 0; translate: 0 -18px; }
}
