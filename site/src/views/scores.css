.segmented { display: flex; width: 100%; margin-top: 0.2rem; }
.segmented button { flex: 1; padding-inline: 0.25rem; }

.weight {
  display: grid;
  grid-template-columns: 8.6rem 1fr 2rem;
  gap: 0.4rem;
  align-items: center;
  min-height: 2.1rem;
}

.weight-slider { width: 100%; min-width: 0; --primary: var(--measure); --ring: var(--measure); }
.weight b { text-align: right; white-space: nowrap; }

.measure::before {
  content: "";
  display: inline-block;
  width: 0.6rem;
  height: 0.6rem;
  margin-right: 0.4rem;
  border-radius: 2px;
  background: var(--measure);
}

.total { font-size: 1.55rem; line-height: 1.3; letter-spacing: -0.02em; }
.possible { color: var(--muted-foreground); font-size: 0.75rem; }

.void .total {
  color: var(--muted-foreground);
  font-weight: 400;
  text-decoration: line-through 1px;
}

.void .bar { opacity: 0.4; }

.bar {
  display: flex;
  height: 0.55rem;
  margin-top: 0.25rem;
  border-radius: 2px;
  overflow: hidden;
  background: var(--accent);
}

.bar i {
  background: var(--measure);
  box-shadow: inset -1px 0 var(--sheet);
  transition: width 150ms;
}

/* The points sit at the foot of the cell, so they stay in line if one column's fact wraps. */
.part {
  display: grid;
  grid-template: 1fr auto / 1fr auto;
  align-items: baseline;
  height: 100%;
  line-height: 1.25;
}

.fact { grid-column: 1 / -1; font-size: 0.8rem; }

.fact button {
  font: inherit;
  text-align: left;
  text-decoration: underline dotted 1px;
  white-space: normal;
  scroll-margin-left: calc(var(--controls-width) + 0.65rem);
}
