.shallows {
  fill: none;
  stroke: var(--shallows);
  stroke-linejoin: round;
  opacity: 0.38;
}

.land {
  fill: var(--land);
  stroke: var(--coast);
  stroke-width: 1;
  vector-effect: non-scaling-stroke;
}

.fan { color: var(--chosen); pointer-events: none; }
.fan.faint { color: var(--wave); }
.fan.faint.rough { color: var(--out); }
.fan polygon { fill: currentColor; opacity: 0.14; }

.fan polyline {
  fill: none;
  stroke: currentColor;
  stroke-width: 1;
  opacity: 0.55;
  vector-effect: non-scaling-stroke;
}

.fan.faint polygon { opacity: 0.07; }
.fan.faint polyline { opacity: 0.2; }
.wind-arrow { fill: currentColor; }
