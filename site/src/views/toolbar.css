.toolbar { display: flex; flex-wrap: wrap; gap: 0.35rem; }

.toolbar > :global(button) {
  --ring: var(--gold);
  background: #ffffff14;
  box-shadow: none;
  color: inherit;
}

.toolbar > :global(button:hover:enabled) { background: #ffffff30; }
.toolbar > :global(button:disabled) { opacity: 0.35; }
.toolbar > :global(button svg) { color: inherit; }
