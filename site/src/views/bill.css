.bill { flex: none; margin-block: 0.75rem; }
.bill p { margin: 0.5rem 0 0; }
.bill :global(:is(th, td)) { height: auto; padding-block: 0.3rem; }
.bill :global(tbody tr:last-child td) { font-weight: 700; }

/* A phone has no room for four columns, so each line's figures go beneath its name. */
@media screen and (max-width: 560px) {
  .bill :global(tr) {
    display: grid;
    grid-template-columns: 2rem 1fr minmax(45%, max-content);
    padding-block: 0.3rem;
    border-bottom: 1px solid var(--border);
  }

  .bill :global(:is(th, td)) { padding: 0; border: 0; box-shadow: none; }
  .bill :global(tr > :first-child) { grid-column: 1 / -1; }
}

.printed { margin: 1.5rem var(--gutter) 0; break-inside: avoid; }
.printed h2 { margin: 0; font: 700 1.15rem var(--font-heading); }

@media screen {
  .printed { display: none; }
}
