.method {
  display: grid;
  grid-template-columns: repeat(auto-fit, minmax(clamp(40%, 24rem, 100%), 1fr));
  gap: 1.5rem 3rem;
  padding: 1.5rem var(--gutter) 2.5rem;
  color: var(--muted-foreground);
}

h2 { margin: 0 0 0.4rem; color: var(--foreground); font: 700 1.15rem var(--font-heading); }
p { margin: 0; }
.booked-hotel { margin-top: 0.75rem; }
b { color: var(--foreground); }
ul { margin: 0.4rem 0 0.75rem; padding-left: 1.1rem; list-style: square; }
li { margin: 0.15rem 0; }
li::marker { color: var(--measure, inherit); }
button { background: var(--sheet); box-shadow: 0 0 0 1px var(--border); }
