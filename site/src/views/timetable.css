.margins, .entries { flex: none; margin-block: 0.75rem; }

.margins :global(:is(th, td)), .entries :global(:is(th, td)) {
  height: auto;
  padding-block: 0.3rem;
}

/* A long table has spacers for the rows that are scrolled away, and one stays when they're printed. */
@media print {
  .entries :global(tbody > div) { display: none; }
}
