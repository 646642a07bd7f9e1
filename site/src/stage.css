header {
  display: flex;
  flex-wrap: wrap;
  align-items: center;
  justify-content: space-between;
  gap: 0 0.5rem;
  padding: 0 0.4rem 0 0.75rem;
  border-bottom: 1px solid var(--border);
}

header :global([role="tablist"]) { border: 0; box-shadow: none; }

select {
  width: auto;
  min-height: 1.9rem;
  margin-block: 0.25rem;
  padding-block: 0;
  font-size: 0.875rem;
  font-weight: 600;
}

.scene { margin: 0; padding: 0; }

/* The scenes are all the same height here, so that the timeline under them stays still. */
@media (min-width: 75rem) {
  .scene { min-height: var(--stage-height); }
}

@media (width < 30rem) {
  select { width: 100%; }
}
