.tide-controls, .tide { --depth: 7.5rem; --thumb: 1rem; }

.tide-controls { display: grid; grid-template-columns: 1fr auto; gap: 0.25rem 1rem; }
.tide-controls small { grid-column: 1 / -1; }
.tide-controls b { color: var(--foreground); }

/* The slider is longer than the tide by its thumb, so that the thumb's middle meets the line. */
.delay-slider {
  width: 1.5rem;
  height: calc(var(--depth) + var(--thumb));
  margin: 0 -0.5rem 0 0;
  overflow: visible;
  writing-mode: vertical-lr;
  direction: rtl;
  background: linear-gradient(var(--input) 0 0) center / 3px var(--depth) no-repeat;
  cursor: ns-resize;
}

input::-webkit-slider-runnable-track { width: var(--thumb); height: 100%; background: none; }

input::-webkit-slider-thumb {
  margin: 0;
  border-image: none;
  background: var(--traffic);
  box-shadow: none;
}

input::-moz-range-track, input::-moz-range-progress { background: none; }
input::-moz-range-thumb { background: var(--traffic); }

.delay { display: flex; gap: 0.5rem; align-items: baseline; margin: 0.4rem 0 0.6rem; }

.delay input {
  width: 5rem;
  height: 2.75rem;
  padding-inline: 0.25rem;
  font-size: 1.7rem;
  font-weight: 700;
  text-align: center;
}

.segmented { display: flex; width: 100%; }
.segmented button { flex: 1; }

.tide {
  position: relative;
  container-type: inline-size;
  height: var(--depth);
  margin: calc(var(--thumb) / 2) -0.65rem 0.5rem calc(-0.65rem - 1px);
  box-shadow: 0 1px var(--input);
  cursor: ns-resize;
  user-select: none;
}

.pillar {
  position: absolute;
  z-index: 1;
  inset: auto 30% 0;
  border-radius: 4px 4px 0 0;
  background: light-dark(#1d3557, #4767a8);
  pointer-events: none;
  transition: height 150ms, background-color 150ms;
}

/* A long label wraps, so that it leaves the grip in view. */
.pillar span {
  position: absolute;
  bottom: calc(100% + 1px);
  left: 50%;
  width: max-content;
  max-width: calc(100cqw - 4.4rem);
  padding: 0 0.3rem;
  border-radius: 3px;
  background: var(--sheet);
  line-height: 1.3;
  translate: -50%;
  font-size: 0.75rem;
  font-weight: 700;
  text-align: center;
}

.pillar.tall span { top: 0.1rem; bottom: auto; background: none; color: white; }
.pillar.under { background: var(--alarm); color: var(--destructive); }

.water {
  position: absolute;
  inset: auto 0 0;
  background: color-mix(in srgb, var(--traffic) 24%, transparent);
}

.water::before {
  content: "";
  position: absolute;
  inset: -2px 0 auto;
  border-top: 2px solid var(--traffic);
}

.grip {
  position: absolute;
  top: -1rem;
  right: 0;
  width: 2.75rem;
  height: 2rem;
  touch-action: none;
}

.grip::before {
  content: "";
  position: absolute;
  inset: 0.6rem 0.6rem 0.75rem;
  border: 2px solid var(--traffic);
  border-radius: 1rem;
  background: var(--sheet);
}
