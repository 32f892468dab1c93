fieldset { display: grid; gap: 0.25rem; min-width: 0; margin: 0; padding: 0; border: 0; }

legend {
  margin-bottom: 0.35rem;
  padding: 0;
  color: var(--muted-foreground);
  font-size: 0.75rem;
  font-weight: 400;
}

label { display: flex; gap: 0.3rem; align-items: center; font-weight: 400; }
label span { flex: 1; }
label small { width: 1.4rem; }

input {
  width: 3.9rem;
  height: 1.9rem;
  min-height: 0;
  padding: 0 0.4rem;
  font-weight: 700;
  text-align: right;
}

.assumed p { margin: 0.35rem 0 0; color: var(--primary-text); font-size: 0.75rem; line-height: 1.3; }
