.hour-table {
  display: grid;
  grid-template: auto minmax(0, 1fr) / minmax(0, 1fr);
  max-height: var(--stage-height);
  container: hour-table / inline-size;
}

p { margin: 0; padding: 0.5rem 0.75rem; font-size: 0.875rem; }

.rows {
  max-height: calc(var(--stage-height) - 2.5rem);
  --row-background: var(--card);
  border: 0;
  border-radius: 0;
  font-size: 0.8125rem;
}

.rows :global(:is(td, th)) { height: auto; padding: 0.28rem 0.3rem; }
.rows :global(th) { white-space: normal; }
.rows :global(:is(td, th):first-child) { padding-left: 0.75rem; }
.rows :global(:is(td, th):last-child) { padding-right: 0.75rem; }

.rows :global(tr:has(.now)) {
  --row-background: color-mix(in srgb, var(--chosen) 11%, var(--card));
}

time { font-weight: 700; }
.figure.out { font-weight: 700; color: var(--out); }
.figure [role="img"] { margin-right: 0.15rem; }

/* Where the table is narrow, its cells take two lines, but a figure stays with its unit. */
@container hour-table (width < 36rem) {
  .rows :global(td) { white-space: normal; }
  .whole { white-space: nowrap; }
}

@container hour-table (width < 26rem) {
  .rows :global(:is(td, th)) { padding-inline: 0.1rem; font-size: min(0.75rem, 3.7cqw); line-height: 1.3; }
  .rows :global(:is(td, th):first-child) { padding-inline: 0.4rem 0.3rem; }
  .rows :global(:is(td, th):last-child) { padding-right: 0.4rem; }
}
