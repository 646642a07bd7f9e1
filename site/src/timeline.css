header {
  display: flex;
  flex-wrap: wrap;
  align-items: center;
  gap: 0.4rem;
  padding: 0.5rem 0.6rem 0.25rem;
}

header .primary { min-width: 8.5rem; margin-right: auto; }
@media (width < 30rem) {
  header > :global(button) { flex: 1; }
  header .primary { flex-basis: 100%; }
}
.scroller { overflow-x: auto; scrollbar-width: thin; }

/* The rows are the hour, the coves left, the direction, the bars, the knots and the tide. */
.timeline {
  --rows: 1.4rem 1.5rem 2.5rem 3.5rem 1.6rem 2.75rem;
  display: grid;
  grid-template-columns: 4.6rem 1fr;
  min-width: 42rem;
  padding: 0.15rem 0.4rem 0.4rem 0;
  font-size: 0.75rem;
}

/* Between the page's other two columns, the hours share what room there is. */
@media (75rem <= width < 86rem) {
  .timeline { grid-template-columns: 2.9rem 1fr; min-width: 0; }
  .labels { line-height: 1; }
}

@media print {
  .timeline { min-width: 0; break-inside: avoid; }
}

.labels {
  position: sticky;
  left: 0;
  z-index: 1;
  display: grid;
  grid-template-rows: var(--rows);
  align-items: center;
  padding-left: 0.6rem;
  background: var(--card);
  color: var(--muted-foreground);
}

.hours {
  display: grid;
  grid-template: var(--rows) / repeat(18, minmax(0, 1fr));
}

.column {
  display: grid;
  grid-row: 1 / -1;
  grid-template: subgrid / minmax(0, 1fr);
  border-radius: 5px;
}

.column.now {
  background: color-mix(in srgb, var(--chosen) 11%, transparent);
  box-shadow: inset 0 0 0 1px var(--chosen);
}

.column.away, .column.away :is(select, .knots) { color: var(--muted-foreground); }

.column button {
  display: grid;
  grid-row: span 2;
  grid-template-rows: subgrid;
  place-items: center;
  justify-content: center;
  gap: 0;
  padding: 0;
  font-size: inherit;
}

.column button:enabled:hover { background: color-mix(in srgb, var(--chosen) 11%, transparent); }
.clock { font-weight: 700; }

.left {
  min-width: 1.4rem;
  border-radius: 0.7rem;
  line-height: 1.25rem;
  text-align: center;
}

.left.fewer { background: var(--out); color: var(--card); font-weight: 700; }

.direction { position: relative; container-type: inline-size; }

.direction svg {
  position: absolute;
  top: 0.15rem;
  left: calc(50% - 0.6rem);
  width: 1.2rem;
  pointer-events: none;
}

select, .knots {
  width: 100%;
  min-width: 0;
  height: 100%;
  min-height: 0;
  padding: 0;
  border: 1px solid transparent;
  border-radius: 4px;
  background: none;
  box-shadow: none;
  font-size: inherit;
  text-align: center;
  appearance: none;
}

select {
  padding-top: 1.25rem;
  font-size: min(0.6875rem, 34cqw);
  text-align-last: center;
  cursor: pointer;
}

select:hover { border-color: var(--input); }
option { background: var(--card); font-size: 0.875rem; }

.knots {
  grid-row: 5;
  justify-self: center;
  width: calc(100% - 4px);
  height: 1.4rem;
  border-color: var(--border);
  appearance: textfield;
}

.knots::-webkit-inner-spin-button { display: none; }

/*
 * These lie across the hours as items of the grid, since Chromium doesn't print them if they're
 * absolute. Unless their size is contained, each change lays out every hour again.
 */
.speeds, .tide { position: relative; grid-column: 1 / -1; contain: size; }
.speeds { grid-row: 4 / 5; display: flex; align-items: end; }

.speeds i {
  flex: 1;
  margin: 0 3px;
  border-radius: 3px 3px 0 0;
  background: var(--ink);
  opacity: 0.75;
  pointer-events: none;
}

.speeds i.away { opacity: 0.2; }
.speeds, .left { print-color-adjust: exact; }

@media (forced-colors: active) {
  .speeds i { forced-color-adjust: none; background: CanvasText; opacity: 1; }
  .speeds i.away { background: GrayText; opacity: 1; }
}

.tide { grid-row: 6 / 7; pointer-events: none; }

.tide svg {
  display: block;
  width: 100%;
  height: 100%;
  overflow: visible;
}

.tide polygon { fill: var(--shallows); opacity: 0.55; }

.tide polyline {
  fill: none;
  stroke: var(--wave);
  stroke-width: 1.5;
  vector-effect: non-scaling-stroke;
}

.mark {
  position: absolute;
  top: 0.2rem;
  transform: translateX(-50%);
  font-weight: 600;
  white-space: nowrap;
}

.mark.high { top: auto; bottom: 0.1rem; }
