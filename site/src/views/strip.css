[data-activity="sightseeing"] { background: light-dark(#e2ebdb, #27342b); }
[data-activity="driving"] { background: #2f93b5; }
[data-activity="traffic"] { background: var(--traffic); }
[data-activity="pause"] { background: #8fd3b0; }
[data-activity="handling"] { background: #cdb6d6; }
[data-activity="rest"] { background: var(--night); }

[data-activity="spare"] {
  background: repeating-linear-gradient(135deg, var(--dawn) 0 2px, transparent 2px 6px);
}

.strip {
  position: relative;
  height: 100%;
  min-height: 20rem;
  margin-inline: -0.65rem;
  overflow: hidden;
  font-size: 0.75rem;
}

.stretch { position: absolute; inset-inline: 0.65rem; }

/* Long figures widen their box into the strip's margins. */
.figures {
  position: absolute;
  display: block;
  inset-inline: 0;
  width: max-content;
  min-width: calc(100% - 1.8rem);
  margin: 0 auto;
  line-height: 1.45;
  pointer-events: none;
}

.figures div {
  display: flex;
  justify-content: space-between;
  gap: 0.25rem;
  padding-inline: 0.25rem;
  border-radius: 3px;
  white-space: nowrap;
}

.figures dt, .figures dd { margin: 0; color: inherit; font: inherit; }
.figures dd { font-weight: 700; }
.figures dd span { font-weight: 400; }
.figures .over { background: var(--alarm); color: white; }
.first-day { top: 0.3rem; }
.second-day { bottom: 0.3rem; }

.night {
  margin-top: 1px;
  padding-bottom: 0.1rem;
  line-height: 1.35;
  background: var(--night);
  color: #eef3fb;
}

/* Outside the rest, figures in the night's colour would make it look longer than it is. */
.night.displaced {
  border-radius: 4px;
  background: var(--sheet);
  color: var(--foreground);
  box-shadow: inset 0 0 0 1px var(--input);
}

.deadline {
  --line: var(--foreground);
  position: absolute;
  inset-inline: 0;
  pointer-events: none;
}

/* A border doesn't shrink on paper, so on the deadline itself it would push the label down. */
.deadline::before { content: ""; display: block; border-top: 2px solid var(--line); }

.deadline span {
  position: absolute;
  top: 2px;
  right: 0.65rem;
  max-width: 75%;
  padding: 0 0.3rem;
  border-radius: 0 0 3px 3px;
  overflow: hidden;
  background: var(--line);
  color: var(--sheet);
  font-size: 0.66rem;
  line-height: 1.35;
  text-overflow: ellipsis;
  white-space: nowrap;
}

.deadline[data-check="dinner"] { --line: #e9dfc6; inset-inline: 0.65rem; }
.deadline[data-check="dinner"]::before { border-top: 1px dashed var(--line); }

.deadline[data-check="dinner"] span {
  inset: 0 auto auto 0;
  border-radius: 0 3px 3px 0;
  translate: 0 -50%;
  color: var(--navy);
}

/* A line anywhere but at its own time would mislead. */
.deadline.displaced::before { border-color: transparent; }

.deadline.missed { --line: var(--alarm); }
.deadline.missed span { color: white; }

.axis {
  position: absolute;
  inset: 0.45rem 0 0.45rem auto;
  color: var(--muted-foreground);
  font-size: 0.68rem;
}

.axis span {
  position: absolute;
  right: 0;
  display: flex;
  gap: 3px;
  align-items: center;
  translate: 0 -50%;
  white-space: nowrap;
}

.axis span::after { content: ""; width: 5px; border-top: 1px solid; }
.axis .midnight { color: var(--foreground); font-weight: 700; }

.legend {
  display: grid;
  grid-template-columns: repeat(auto-fill, minmax(6.5rem, 1fr));
  margin: 0.6rem 0 0;
  padding: 0;
  font-size: 0.75rem;
}

.legend li {
  display: flex;
  gap: 0.35rem;
  align-items: center;
  margin: 0;
  color: var(--muted-foreground);
  white-space: nowrap;
}

.legend i {
  flex: none;
  width: 0.75rem;
  height: 0.75rem;
  border-radius: 2px;
  box-shadow: inset 0 0 0 1px #8884;
}

@media screen and (max-width: 720px) {
  .axis { display: none; }
}
