[data-activity="sightseeing"] { background: light-dark(#e2ebdb, #27342b); }
[data-activity="driving"] { background: #2f93b5; }
[data-activity="traffic"] { background: var(--traffic); }
[data-activity="pause"] { background: #8fd3b0; }
[data-activity="handling"] { background: #cdb6d6; }
[data-activity="rest"] { background: var(--night); }

[data-activity="spare"] {
  background: repeating-linear-gradient(135deg, var(--dawn) 0 2px, transparent 2px 6px);
}

.strip {
  position: relative;
  height: 100%;
  min-height: 20rem;
  margin-inline: -0.65rem;
  overflow: hidden;
  font-size: 0.75rem;
}

.stretch { position: absolute; inset-inline: 0.65rem; }

.figures {
  position: absolute;
  display: block;
  inset-inline: 0.9rem;
  margin: 0;
  line-height: 1.45;
  pointer-events: none;
}

.figures div {
  display: flex;
  justify-content: space-between;
  gap: 0.25rem;
  padding-inline: 0.25rem;
  border-radius: 3px;
  white-space: nowrap;
}

.figures dt, .figures dd { margin: 0; color: inherit; font: inherit; }
.figures dd { font-weight: 700; }
.figures dd span { font-weight: 400; }
.figures .over { background: var(--alarm); color: white; }
.first-day { top: 0.3rem; }
.second-day { bottom: 0.3rem; }

.night {
  padding-bottom: 0.2rem;
  line-height: 1.35;
  translate: 0 -100%;
  background: var(--night);
  color: #eef3fb;
}

.deadline {
  --line: var(--foreground);
  position: absolute;
  inset-inline: 0;
  border-top: 2px solid var(--line);
  pointer-events: none;
}

.deadline span {
  position: absolute;
  right: 0.65rem;
  max-width: 75%;
  padding: 0 0.3rem;
  border-radius: 0 0 3px 3px;
  overflow: hidden;
  background: var(--line);
  color: var(--sheet);
  font-size: 0.66rem;
  line-height: 1.35;
  text-overflow: ellipsis;
  white-space: nowrap;
}

.deadline[data-check="dinner"] {
  --line: #e9dfc6;
  inset-inline: 0.65rem;
  border-top: 1px dashed var(--line);
}

.deadline[data-check="dinner"] span {
  right: auto;
  left: 0;
  border-radius: 0 3px 3px 0;
  translate: 0 -50%;
  color: var(--navy);
}

.deadline.missed { --line: var(--alarm); }
.deadline.missed span { color: white; }

.axis {
  position: absolute;
  inset: 0.45rem 0 0.45rem auto;
  color: var(--muted-foreground);
  font-size: 0.68rem;
}

.axis span {
  position: absolute;
  right: 0;
  display: flex;
  gap: 3px;
  align-items: center;
  translate: 0 -50%;
  white-space: nowrap;
}

.axis span::after { content: ""; width: 5px; border-top: 1px solid; }
.axis .midnight { color: var(--foreground); font-weight: 700; }

.legend {
  display: grid;
  grid-template-columns: repeat(auto-fill, minmax(6.5rem, 1fr));
  margin: 0.6rem 0 0;
  padding: 0;
  font-size: 0.75rem;
}

.legend li {
  display: flex;
  gap: 0.35rem;
  align-items: center;
  margin: 0;
  color: var(--muted-foreground);
  white-space: nowrap;
}

.legend i {
  flex: none;
  width: 0.75rem;
  height: 0.75rem;
  border-radius: 2px;
  box-shadow: inset 0 0 0 1px #8884;
}

@media screen and (max-width: 720px) {
  .axis { display: none; }
}
