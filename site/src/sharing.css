.plan-buttons { display: flex; gap: 0.1rem; }
.small { background: transparent; box-shadow: none; color: inherit; }
.small:hover:not(:disabled) { background: #ffffff1f; }
.small:focus-visible { outline-color: #ffd98a; }

.earlier { display: grid; padding-block: 0.35rem; white-space: normal; }
.earlier strong { font-weight: 500; }
.earlier small { color: var(--muted-foreground); }

/* On a narrow screen the words are only for screen readers. */
@media (width < 47rem) {
  .small { padding-inline: 0.45rem; }

  .small span {
    position: absolute;
    width: 1px;
    overflow: hidden;
    clip-path: inset(50%);
  }
}

/* On a wide screen the settings are already in sight. */
@media (min-width: 75rem) {
  a.button { display: none; }
}
