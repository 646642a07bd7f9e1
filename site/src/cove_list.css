ol {
  display: grid;
  grid-template-columns: minmax(0, 1fr);
  margin: 0;
  padding: 0;
  list-style: none;
}

li { position: relative; margin: 0; }
header { display: flex; align-items: center; gap: 0.5rem; }
h3 { margin: 0 auto 0 0; font: 600 1.05rem/1.3 var(--font-heading); }
.nowhere { padding: 1rem; border: 1px dashed var(--out); border-radius: var(--radius); }

.kept { gap: 0.5rem; }

.kept li {
  display: grid;
  grid-template-columns: minmax(0, 1fr);
  gap: 0.4rem;
  padding: 0.6rem 0.75rem;
  border: 1px solid var(--border);
  border-radius: var(--radius);
  background: var(--card);
}

.distance { font-size: 0.8125rem; font-variant-numeric: tabular-nums; white-space: nowrap; }

.holding {
  display: flex;
  flex-wrap: wrap;
  justify-content: space-between;
  gap: 0 0.5rem;
  margin: 0;
  font-size: 0.8125rem;
}

/* This breaks a long line in the middle, so that its length and unit stay together. */
.spare { text-wrap: balance; }

.rejected li {
  display: grid;
  grid-template-columns: auto 1fr;
  gap: 0.1rem 0.65rem;
  padding: 0.55rem 0.5rem;
  border-top: 1px solid var(--border);
}

.rejected h3 { font-size: 0.95rem; }

.rejected p {
  grid-column: 2;
  margin: 0;
  font-size: 0.8125rem;
  line-height: 1.4;
  overflow-wrap: anywhere;
  color: var(--muted-foreground);
}

.if-right { grid-column: 2; font-size: 0.8125rem; color: var(--worst-text); }

time, .reason {
  align-self: center;
  font-size: 0.8125rem;
  font-weight: 700;
  color: var(--out);
}

time { font-variant-numeric: tabular-nums; }

/* A cove's name is a button that covers its whole row. */
h3 button {
  position: static;
  padding: 0;
  font: inherit;
  text-align: start;
}

h3 button::after {
  content: "";
  position: absolute;
  inset: 0;
  cursor: pointer;
}

.kept li:hover { border-color: var(--muted-foreground); }
.kept li.chosen { border-color: var(--chosen); box-shadow: 0 0 0 1px var(--chosen); }
.rejected li:hover, .rejected li.chosen { background: var(--card); }
.rejected li.chosen { box-shadow: inset 3px 0 0 var(--chosen); }
