@import "stet/look";

@palette { color: #14607a; gray: warm }

:root {
  --font-size: 14px;
  --font-heading: "Iowan Old Style", "Palatino Linotype", Palatino, Georgia, serif;
  --radius: 6px;

  --paper: light-dark(#f5f1e8, #14181b);
  --sheet: light-dark(#fffefb, #1c2226);
  --controls-ground: light-dark(#faf7f0, #181d21);
  --navy: #12303f;
  --gold: #f2b93b;
  --winner: light-dark(#fff5d6, #322d1b);
  --ruled-out: light-dark(#f8ece8, #2b1f1f);
  --alarm: #c8372d;
  --traffic: #f08a24;
  --night: light-dark(#1d3557, #243a63);
  --dawn: light-dark(#b4c3dc, #41557c);
}

[data-measure="cost"] { --measure: light-dark(#2b8a6e, #4cb999); }
[data-measure="parking"] { --measure: light-dark(#4a6fc4, #7f9fea); }
[data-measure="luggage"] { --measure: light-dark(#9a58a8, #c48ad1); }
[data-measure="walk"] { --measure: light-dark(#8c8a24, #bdbb55); }

body { background: var(--paper); font-variant-numeric: tabular-nums; }

/* One box scrolls both ways, so that the hotels' names and the controls can both stay in view.
   Its upright scrollbar is always there, since only then does 100cqw leave room for it. */
@media screen {
  .app {
    position: relative;
    height: 100dvh;
    overflow: auto scroll;
    outline: none;
    scroll-padding-top: 6rem;
  }

  .pinned { position: sticky; left: 0; width: 100cqw; }
  .app > main { width: fit-content; min-width: 100%; }
}

.app { container-type: inline-size; --gutter: 1.25rem; }

@media (max-width: 720px) {
  .app { --gutter: 0.75rem; }
}

dialog.roomy { width: min(42rem, 100vw - 1.5rem); max-width: none; overflow-wrap: anywhere; }
dialog.roomy h2 { font-size: 1.4rem; }

dialog.roomy h3 {
  margin: 0.25rem 0 -0.4rem;
  color: var(--primary-text);
  font: 700 0.75rem var(--font-sans);
  letter-spacing: 0.06em;
  text-transform: uppercase;
}

.fields {
  display: grid;
  grid-template-columns: repeat(auto-fit, minmax(min(var(--field-width, 14rem), 100%), 1fr));
  gap: 0.65rem 1rem;
  align-items: start;
}

.fields.thirds { --field-width: 10.5rem; }
.fields :is(input, select) { width: 100%; }
.fields .hint { align-self: end; color: var(--muted-foreground); }

.file-menu { --popover-width: 14rem; padding: 0.35rem; }

@media print {
  .screen-only, .file-menu { display: none !important; }
  .app:has(dialog[open]) > :is(main, header) { display: none; }
  body { background: none; print-color-adjust: exact; }
}
