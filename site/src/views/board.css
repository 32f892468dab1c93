/* Each row is a grid, so that on a phone its controls can go above its cells. */
.board {
  --controls-width: 19rem;
  --hotel-width: 9.5rem;
  display: block;
  width: calc(100cqw - 2 * var(--gutter));
  min-width: calc(var(--controls-width) + var(--hotels) * var(--hotel-width));
  margin: 0 var(--gutter);
  border: 1px solid var(--border);
  border-bottom: 0;
  background: var(--sheet);
}

thead, tbody { display: block; }
thead { position: relative; z-index: 4; }

.board :global(tr) {
  display: grid;
  grid-template-columns: var(--controls-width) repeat(var(--hotels), minmax(0, 1fr));
  border-bottom: 1px solid var(--border);
}

.board :global(:is(th, td)) {
  height: auto;
  padding: 0.45rem 0.65rem;
  border: 0;
  border-left: 1px solid var(--border);
  background: var(--sheet);
  color: inherit;
  font: inherit;
  text-align: left;
  white-space: normal;
  overflow-wrap: anywhere;
  transition: background-color 150ms;
}

.board :global(tr > :first-child) {
  position: relative;
  z-index: 3;
  padding: 0;
  border-left: 0;
  background: var(--controls-ground);
  box-shadow: 1px 0 var(--border);
}

/* A printout keeps the page's scroll, so on paper these would cover the hotels. */
@media screen {
  thead { position: sticky; top: 0; }
  .board :global(tr > :first-child) { position: sticky; left: 0; }
}

.board :global(.wins) { background: var(--winner); }
.board :global(.out) { background: var(--ruled-out); }
.board :global(.controls) { padding: 0.45rem 0.85rem; }
.board :global(h2) { margin: 0; font: 700 0.875rem/1.4 var(--font-sans); }

.board :global(small) {
  display: block;
  color: var(--muted-foreground);
  font-size: 0.75rem;
  line-height: 1.35;
}

.corner { align-content: end; }

.hotel {
  display: grid;
  grid-template: "badges edit" auto "name name" auto "place place" 1fr / 1fr auto;
  justify-items: start;
  align-items: start;
  scroll-margin-left: var(--controls-width);
}

.hotel.wins { box-shadow: inset 0 3px var(--gold); }

.hotel > button {
  grid-area: edit;
  margin: -0.25rem -0.45rem -0.4rem 0;
  color: var(--muted-foreground);
}

.hotel > small { grid-area: place; }
h3 { grid-area: name; margin: 0.1rem 0 0; font: 700 1.1rem/1.3 var(--font-heading); }

h3 button {
  color: inherit;
  font: inherit;
  text-align: left;
  text-decoration: underline dotted var(--input) 1px;
  white-space: normal;
}

/* These never wrap, or a change of rank could move the board under the pointer. */
.badges { grid-area: badges; display: flex; gap: 0.2rem; }

.rank, .booked {
  padding: 0 0.4rem;
  border-radius: 3px;
  background: var(--accent);
  font-size: 0.72rem;
  font-weight: 700;
  white-space: nowrap;
}

.booked { background: var(--night); color: white; }
.rank.best { background: var(--gold); color: var(--navy); }
.out .rank { background: var(--alarm); color: white; }

/* There's room for both notices about breaks, or leaving a limit's field could move the controls
   below in the middle of a click. */
.beside-axis { min-height: 22.75rem; margin-right: 2.5rem; }

.outcome { font-size: 0.8rem; line-height: 1.3; }
.works { display: flex; gap: 0.25rem; align-items: center; color: var(--success); }
.breach + .breach { margin-top: 0.35rem; }
.breach { margin: 0; color: var(--destructive); }

@media screen and (max-width: 720px) {
  .board { --controls-width: 0rem; --gutter: 0rem; border-inline: 0; }
  .board :global(tr) { grid-template-columns: repeat(var(--hotels), minmax(0, 1fr)); }
  .board :global(tr > :first-child) { position: static; grid-column: 1 / -1; box-shadow: none; }
  .board :global(.controls) { position: sticky; left: 0; width: 100cqw; }
  .beside-axis { margin: 0; }
  .board .corner { display: none; }
}

.empty { margin: 1.5rem var(--gutter) 0; background: var(--sheet); }

/* Paper can't scroll, so the columns share its width. */
@media print {
  .board { width: 100%; min-width: 0; margin: 0; zoom: min(0.6, 4.7 / (var(--hotels) + 2)); }
}
