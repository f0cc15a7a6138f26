.map {
  display: grid;
  grid-template: "heading heading" auto "upright field" var(--map-height, 10.5rem) ". level" auto / var(--gutter) minmax(0, 1fr);
  margin-inline-end: var(--end-gutter);
  color: var(--muted-foreground);
  font-size: 0.75rem;
}

p { display: flex; justify-content: space-between; margin: 0; }
.heading { grid-area: heading; flex-wrap: wrap; align-items: end; margin: 0.3rem 0 0.3rem var(--gutter); }
.keys { display: grid; justify-items: end; white-space: nowrap; }
.heading strong { min-width: 16.5rem; color: var(--foreground); font-weight: 600; }

.field { grid-area: field; position: relative; min-height: 0; cursor: crosshair; user-select: none; }
svg { display: block; width: 100%; height: 100%; border-radius: 4px; background: color-mix(in srgb, var(--hot) 9%, var(--plot)); }

.quick { --green: light-dark(#0b5229, #b4f7cf); --amber: light-dark(#d99a0b, #d9a520); }
.fair { --green: light-dark(#2c9a59, #4fc07e); --amber: light-dark(#eeb52e, #a67c14); }
.slow { --green: light-dark(#84c99d, #2d7d4e); --amber: light-dark(#f6d376, #73560f); }
.barely { --green: light-dark(#c3e3cc, #224d34); --amber: light-dark(#faeab9, #4a3a12); }

rect { fill: var(--green); shape-rendering: crispEdges; }
rect.scalded { fill: var(--amber); }
.slash { stroke: var(--scald); vector-effect: non-scaling-stroke; }

/* A faint green would pass for a slow run that's safe. */
.stale { opacity: 0.3; }
.stale rect { fill: var(--muted-foreground); }

.key::before { content: ""; display: inline-block; width: 0.7rem; height: 0.7rem; margin-inline: 0.4rem 0.2rem; background: var(--green); vertical-align: -1px; }
.scalded .key::before { background: linear-gradient(135deg, transparent 45%, var(--scald) 45% 55%, transparent 55%) var(--amber); }

.marker {
  position: absolute;
  width: 15px;
  height: 15px;
  translate: -50% 50%;
  border: 3px solid white;
  border-radius: 50%;
  box-shadow: 0 0 0 1.5px #26221e;
  pointer-events: none;
}

.axis { color: var(--term-text); }
.level { grid-area: level; }
.upright { grid-area: upright; justify-self: end; margin-right: 0.3rem; writing-mode: vertical-rl; rotate: 180deg; }

@media (max-width: 54rem) {
  .map { --map-height: 7rem; }
}

@media (max-width: 24rem) {
  .heading { margin-inline-start: 0; }
}

@media (forced-colors: active) {
  .key::before, .marker { forced-color-adjust: none; }
  .key::before { outline: 1px solid CanvasText; }
}
