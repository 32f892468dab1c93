.toolbar { display: flex; flex-wrap: wrap; gap: 0.35rem; }
.toolbar > :global(button) { --ring: var(--gold); border-color: #ffffff40; background: transparent; box-shadow: none; color: inherit; }
.toolbar > :global(button:hover:enabled) { background: #ffffff20; }
.toolbar > :global(button:disabled) { opacity: 0.35; }
.toolbar > :global(button svg) { color: inherit; }
