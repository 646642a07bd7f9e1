section { display: grid; gap: 0.45rem; }
h2 { margin: 0; }
small { line-height: 1.35; color: var(--muted-foreground); }

.fields {
  display: grid;
  grid-auto-flow: column;
  grid-auto-columns: minmax(0, 1fr);
  gap: 0.5rem;
}

label { gap: 0.15rem; }
input, select { width: 100%; min-width: 0; }
label :global(input) { width: 100%; min-width: 0; padding-inline: 0.5rem 0.2rem; }
input[type="range"] { display: block; }
.caption { display: flex; justify-content: space-between; }
label, .caption { font-size: 0.875rem; font-weight: 500; }
output { font-weight: 700; font-variant-numeric: tabular-nums; }
