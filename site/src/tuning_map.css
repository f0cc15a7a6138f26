.map {
  display: grid;
  grid-template: "heading heading" auto "upright field" var(--map-height, 10.5rem) ". level" auto / var(--gutter) minmax(0, 1fr);
  margin-inline-end: 0.75rem;
  color: var(--muted-foreground);
  font-size: 0.75rem;
}

p { display: flex; justify-content: space-between; margin: 0; }
.heading { grid-area: heading; flex-wrap: wrap; margin: 0.3rem 0 0.3rem var(--gutter); }
.heading strong { min-width: 12.5rem; color: var(--foreground); font-weight: 600; }

.field { grid-area: field; position: relative; min-height: 0; cursor: crosshair; user-select: none; }
svg { display: block; width: 100%; height: 100%; border-radius: 4px; background: color-mix(in srgb, var(--hot) 9%, var(--plot)); }

.quick { --shade: light-dark(#0b5229, #b4f7cf); }
.fair { --shade: light-dark(#2c9a59, #4fc07e); }
.slow { --shade: light-dark(#84c99d, #2d7d4e); }
.barely { --shade: light-dark(#c3e3cc, #224d34); }

rect { fill: var(--shade); shape-rendering: crispEdges; }
.stale { opacity: 0.45; }
.key::before { content: ""; display: inline-block; width: 0.7rem; height: 0.7rem; margin-inline: 0.6rem 0.25rem; background: var(--shade); vertical-align: -1px; }

.marker {
  position: absolute;
  width: 15px;
  height: 15px;
  translate: -50% 50%;
  border: 3px solid white;
  border-radius: 50%;
  box-shadow: 0 0 0 1.5px #26221e;
  pointer-events: none;
}

.axis { color: var(--term-text); }
.level { grid-area: level; }
.upright { grid-area: upright; justify-self: end; margin-right: 0.3rem; writing-mode: vertical-rl; rotate: 180deg; }

@media (max-width: 54rem) {
  .map { --map-height: 7rem; }
}
