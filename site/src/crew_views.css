section { display: grid; gap: 0.65rem; }
h2 { margin: 0; }
.friend { display: grid; grid-template-columns: minmax(0, 1fr) auto; gap: 0.25rem; }

input, select {
  min-width: 0;
  min-height: 1.9rem;
  padding-block: 0;
  font-size: 0.875rem;
}

input { font-weight: 600; }

.toggles {
  display: flex;
  grid-column: 1 / -1;
  align-items: center;
  gap: 0.25rem;
  font-size: 0.75rem;
}

.toggles button {
  display: block;
  flex: auto;
  min-width: 0;
  min-height: 1.65rem;
  overflow: hidden;
  padding: 0 0.4rem;
  border: 1px solid var(--border);
  border-radius: 1rem;
  background: var(--card);
  box-shadow: none;
  font-size: inherit;
  text-overflow: ellipsis;
  white-space: nowrap;
}

.toggles button:hover { border-color: var(--muted-foreground); }

.toggles button[aria-pressed="true"] {
  border-color: var(--primary);
  background: var(--primary);
  color: var(--primary-foreground);
}

@media (pointer: coarse) {
  .toggles button { min-height: 2.25rem; }
}

.votes { position: relative; }
.votes span { margin-right: 0.25rem; color: var(--muted-foreground); }
.votes button { flex: 1; }

.votes button[aria-pressed="true"] {
  border-color: var(--good);
  background: var(--good);
  color: var(--card);
}

.agreement {
  display: flex;
  align-items: center;
  gap: 0.5rem;
  padding: 0.5rem 0.75rem;
  border: 1px dashed var(--input);
  border-radius: var(--radius);
  font-size: 0.8125rem;
  color: var(--muted-foreground);
  transition: background 0.3s;
}

.agreement :global(svg) { width: 1.5rem; height: 1.5rem; }
.agreement p { display: grid; flex: 1; margin: 0; color: inherit; }

/* The longest sentence lies unseen behind the one that's shown, and keeps its room. */
.agreement p::after { content: attr(data-longest); visibility: hidden; }
.agreement p::after, .agreement p > span { grid-area: 2 / 1; }

.agreement strong {
  font: 600 1.05rem/1.3 var(--font-heading);
  color: var(--foreground);
}

.agreed { border: 1px solid var(--good); background: var(--good); }
.agreed, .agreed strong { color: var(--card); }
.agreed, .toggles { print-color-adjust: exact; }
