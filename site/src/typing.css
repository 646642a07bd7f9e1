input[aria-invalid="true"] { border-color: var(--out); }

/* It hangs from the masthead, so it's in sight with the list, and moves nothing as it comes and goes. */
.uncounted {
  position: absolute;
  inset: 100% 0 auto;
  width: fit-content;
  margin: 0 auto;
  font-size: 0.8125rem;
  font-weight: 600;
  pointer-events: none;
}

.uncounted:not(:empty) {
  padding: 0.15rem 0.75rem;
  border: 1px solid var(--out);
  border-radius: 0 0 var(--radius) var(--radius);
  background: var(--out);
  color: var(--card);
}
