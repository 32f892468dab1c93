.masthead {
  display: grid;
  grid-template-columns: 19rem minmax(0, 1fr) auto;
  gap: 0.6rem 0;
  align-items: center;
  margin-bottom: 0.75rem;
  padding: 0.6rem var(--gutter);
  background: var(--navy);
  color: #f7f3e8;
  overflow-wrap: anywhere;
}

h1, h2, p { margin: 0; }
h1 { font: 700 1.25rem/1.35 var(--font-heading); }

.product {
  display: flex;
  gap: 0.4rem;
  align-items: center;
  color: #a9c6d3;
  font-size: 0.7rem;
  letter-spacing: 0.08em;
  text-transform: uppercase;
}

.route { color: #a9c6d3; font-size: 0.75rem; }

.verdict { padding: 0 1rem; border-left: 1px solid #ffffff30; line-height: 1.3; }
.verdict h2 { color: var(--gold); font: 700 1.6rem/1.25 var(--font-heading); }
.stuck h2 { color: #ffb1a6; }

/* A fixed height keeps the board from moving under the pointer as the verdict changes. */
@media screen {
  .verdict { height: 4.5rem; align-content: safe center; overflow-y: auto; }
}

@media screen and (max-width: 1180px) {
  .masthead { grid-template-columns: minmax(0, 1fr) auto; }
  .verdict { grid-area: 2 / 1 / auto / -1; padding: 0; border: 0; }
}

@media screen and (max-width: 720px) {
  .masthead { grid-template-columns: minmax(0, 1fr); margin: 0; }
  .verdict { height: 5.6rem; }
}
