.close-up { display: grid; gap: 0.6rem; padding: 0.6rem 0.75rem 0.75rem; }

header {
  display: flex;
  flex-wrap: wrap;
  align-items: center;
  gap: 0.2rem 0.75rem;
  font-size: 0.875rem;
}

h2 {
  margin: 0;
  font: 600 1.25rem/1.3 var(--font-heading);
  letter-spacing: 0;
  text-transform: none;
}

.outcome { margin-left: auto; }
.outcome, dt { color: var(--good); }
.outcome.out, .out dt { color: var(--out); }

.pictures, .checks { display: grid; gap: 0.5rem 0.75rem; margin: 0; }
@media (min-width: 36rem) {
  .pictures, .checks { grid-template-columns: 1fr 1fr; }
}
.pictures :global(figure) { min-width: 0; margin: 0; }

.pictures :global(svg) {
  display: block;
  width: 100%;
  aspect-ratio: 5 / 4;
  max-height: max(12rem, var(--stage-height) - 13.2rem);
  border-radius: 6px;
  background: var(--sea);
}

.pictures :global(figcaption) {
  display: flex;
  justify-content: center;
  gap: 1rem;
  margin-top: 0.2rem;
  font-size: 0.75rem;
  color: var(--muted-foreground);
}

.room, .swing, .chain { vector-effect: non-scaling-stroke; }

.room {
  color: var(--wave);
  fill: currentColor;
  fill-opacity: 0.14;
  stroke: currentColor;
  stroke-dasharray: 5 4;
}

.swing {
  color: var(--good);
  fill: currentColor;
  fill-opacity: 0.16;
  stroke: currentColor;
  stroke-width: 1.5;
}

.swing.out { color: var(--out); }
.chain { stroke: var(--ink); stroke-dasharray: 2 1.5; }
.hull, .anchor { fill: var(--ink); }

.key {
  display: inline-block;
  width: 0.7rem;
  height: 0.7rem;
  margin-right: 0.3rem;
  border: 1.5px solid;
  border-radius: 50%;
  vertical-align: -0.1rem;
}

.key.room { border-style: dashed; }

dt {
  display: flex;
  align-items: center;
  gap: 0.35rem;
  font-size: 0.875rem;
  font-weight: 700;
}

dd {
  min-height: 2.7em;
  margin: 0;
  font-size: 0.8125rem;
  line-height: 1.35;
}
