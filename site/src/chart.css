.chart {
  display: block;
  width: 100%;
  max-height: calc(var(--stage-height) - 1.9rem);
  background: var(--sea);
  color: var(--ink);
  text-anchor: middle;
  user-select: none;
}

text { fill: currentColor; font-size: 13px; }

.breeze path {
  fill: none;
  stroke: var(--wave);
  stroke-width: 1.3;
  stroke-linecap: round;
  opacity: 0.4;
}

.drifting path { animation: drift linear infinite; }

@keyframes drift {
  to { stroke-dashoffset: -160; }
}
@media (prefers-reduced-motion: reduce) {
  .drifting path { animation-name: none; }
}

.lettering text { font: italic 19px var(--font-heading); letter-spacing: 0.18em; opacity: 0.45; }
.lettering .scale { font: 13px var(--font-sans); letter-spacing: 0; opacity: 0.8; }
.lettering path { fill: none; stroke: currentColor; }
.time { font: 700 28px var(--font-heading); text-anchor: start; }

.route {
  fill: none;
  stroke: var(--chosen);
  stroke-width: 2;
  stroke-dasharray: 1 6;
  stroke-linecap: round;
}

.sloop path { fill: currentColor; }
.rose circle { fill: var(--card); stroke: currentColor; stroke-width: 0.8; }
.rose text { font-weight: 700; }
.rose .reading { font-size: 16px; }

.marker { cursor: pointer; outline: none; }

.marker text {
  paint-order: stroke;
  stroke: color-mix(in srgb, var(--land), var(--sea));
  stroke-opacity: 0.85;
  stroke-width: 3;
  stroke-linejoin: round;
}

.marker path {
  fill: none;
  stroke: var(--card);
  stroke-width: 2;
  stroke-linecap: round;
}

.halo { fill: transparent; stroke: transparent; stroke-width: 2.5; }
.marker[aria-pressed="true"] .halo { stroke: var(--chosen); }

.marker:hover .halo, .marker:focus-visible .halo {
  fill: color-mix(in srgb, var(--chosen) 30%, transparent);
}

.dot {
  fill: var(--card);
  stroke: var(--ink);
  stroke-width: 1.5;
  transition: fill 0.3s;
}

.good .dot { fill: var(--good); stroke: var(--card); }
.out .dot { fill: var(--out); stroke: var(--card); }
.name { font: 700 16px var(--font-heading); }
.out .name { font-weight: 400; }
.why { fill: var(--out); font-size: 12.5px; font-weight: 600; }

.legend {
  display: flex;
  flex-wrap: wrap;
  justify-content: center;
  gap: 0.1rem 1.1rem;
  margin: 0;
  padding: 0.3rem;
  list-style: none;
  font-size: 0.8125rem;
  color: var(--muted-foreground);
}

.legend li {
  display: flex;
  align-items: center;
  gap: 0.35rem;
  margin: 0;
}

/* The chart keeps its colors in high contrast and on paper, so its keys have to as well. */
.key {
  width: 0.7rem;
  height: 0.7rem;
  border: 1.5px solid var(--ink);
  border-radius: 50%;
  forced-color-adjust: none;
  print-color-adjust: exact;
}

.key.good { border: 0; background: var(--good); }
.key.out { border: 0; background: var(--out); }

.key.wedge {
  width: 1.1rem;
  border: 0;
  border-radius: 0;
  background: var(--chosen);
  opacity: 0.5;
  clip-path: polygon(0 50%, 100% 0, 100% 100%);
}

/* On a phone the chart is small, so the names grow and the reasons are left to the list. */
@media (max-width: 36rem) {
  .frame :global(.zoomable-buttons) {
    inset: auto auto 0.25rem 0.25rem;
    scale: 0.8;
    transform-origin: bottom left;
  }

  .dot, .marker path { scale: 1.35; }
  .name { font-size: 21px; }
  .why, .lettering text:not(.scale) { display: none; }
}
