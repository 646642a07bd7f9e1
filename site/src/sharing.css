.plan-buttons { display: flex; gap: 0.1rem; }
.small { background: transparent; box-shadow: none; color: inherit; }
.small:hover:not(:disabled) { background: #ffffff1f; }
.small:focus-visible { outline-color: #ffd98a; }

/* On a phone the words are only for screen readers. */
@media (width < 36rem) {
  .small { padding-inline: 0.55rem; }

  .small span {
    position: absolute;
    width: 1px;
    overflow: hidden;
    clip-path: inset(50%);
  }
}

/* On a wide screen the settings are already in sight. */
@media (min-width: 75rem) {
  a.button { display: none; }
}
