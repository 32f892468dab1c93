h2 { outline: none; }
.margins, .entries { flex: none; margin-block: 0.75rem; }
.margins :global(:is(th, td)), .entries :global(:is(th, td)) { height: 1.9rem; padding-block: 0; }
