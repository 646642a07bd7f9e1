.plan-buttons { display: flex; flex-wrap: wrap; gap: 0.4rem; }
.small { border-color: #ffffff38; background: transparent; box-shadow: none; color: inherit; }
.small:hover:not(:disabled) { background: #ffffff1f; }
.small:focus-visible { outline-color: #ffd98a; }

/* On a wide screen the settings are already in sight. */
@media (min-width: 75rem) { a.button { display: none; } }
