.chart, .time-axis { margin-inline: var(--gutter) var(--end-gutter); }
.chart { font-size: 0.75rem; color: var(--muted-foreground); }

/* A title never wraps, or a key that appeared would push a slider out from under a finger. */
.title { display: flex; gap: 0.7rem; margin: 0.6rem 0 0.3rem; overflow: hidden; white-space: nowrap; }
.title strong { margin-inline-end: auto; color: var(--foreground); font-weight: 600; }

.plot { position: relative; height: var(--plot-height, 11.5rem); user-select: none; }
svg { display: block; width: 100%; height: 100%; border-radius: 4px; background: var(--plot); }
path, line { fill: none; vector-effect: non-scaling-stroke; stroke-linejoin: round; }

.rule { stroke: var(--border); }
.target { fill: var(--target); opacity: 0.28; }
.reading, .opening { stroke: var(--foreground); stroke-width: 2.25; }
path.compared { stroke: var(--muted-foreground); stroke-width: 1.5; stroke-dasharray: 4 4; }
.widest { --term-text: var(--hot); }
line.limit { stroke: var(--term-text); stroke-width: 1.5; stroke-dasharray: 7 4; }
line.scald-limit { stroke: var(--scald); stroke-width: 1.25; }
rect.in-pipe { fill: var(--foreground); opacity: 0.08; }

/* Its outline tells it from what's still in the pipe by more than color. */
rect.cut-off { fill: var(--cold); fill-opacity: 0.2; stroke: var(--cold); vector-effect: non-scaling-stroke; }

.valve .plot { height: var(--valve-height, var(--plot-height, 11.5rem)); }

.key::before { content: ""; display: inline-block; width: 1.1rem; margin-inline-end: 0.3rem; vertical-align: middle; }
.key.compared::before { border-top: 2px dashed; }
.key.limit::before { border-top: 2px dashed var(--term-text); }
.key.in-pipe::before { height: 0.7rem; background: var(--foreground); opacity: 0.12; }
.key.cut-off::before { box-sizing: border-box; height: 0.7rem; border: 1px solid var(--cold); background: color-mix(in srgb, var(--cold) 20%, transparent); }

.tick { position: absolute; right: calc(100% + 0.4rem); translate: 0 -50%; }
.on-target { color: var(--target); font-weight: 700; }

/* This label is inside the plot, since on a phone there's no room for it above the target's. */
span.scald-limit {
  position: absolute;
  right: 0.5rem;
  translate: 0 -100%;
  color: var(--scald);
  font-weight: 600;
  line-height: 1.1;
  text-shadow: 0 0 2px var(--plot), 0 0 2px var(--plot), 0 0 2px var(--plot);
}

.settled {
  position: absolute;
  right: 0;
  margin-top: 0.3rem;
  padding-inline-start: 0.3rem;
  border: solid var(--target);
  border-width: 2px 0 0 2px;
  color: var(--target);
  font-weight: 600;
}

span.sag { position: absolute; inset-block: 0; padding: 0.15rem 0.3rem; border-inline-start: 1px dotted; color: var(--cold); }

.cursor { position: absolute; inset-block: 0; width: 1px; background: var(--muted-foreground); }

.dot {
  position: absolute;
  left: 50%;
  width: 11px;
  height: 11px;
  translate: -50% -50%;
  border: 2px solid var(--card);
  border-radius: 50%;
  background: var(--foreground);
}

.time-axis { position: relative; height: 1.4rem; font-size: 0.75rem; color: var(--muted-foreground); }
.time-axis span { position: absolute; top: 0.2rem; translate: -50% 0; white-space: nowrap; }

/* The longest title, with the key "without the accumulated term", is 16.4rem wide. A phone has 6rem
   around it, in --gutter, --end-gutter and the edges of the page and the figure. On a screen that's
   narrower than their sum, titles move into the gutter. A media query can't read those variables. */
@media (max-width: 22.4rem) {
  .title { gap: 0.4rem; margin-inline-start: calc(-1 * var(--gutter)); }
}

/* With a cut-off, the valve's chart can have four keys at once. */
@media (max-width: 28rem) {
  .title.crowded { gap: 0.35rem; margin-inline-end: calc(-1 * var(--end-gutter)); }
  .crowded .key::before { width: 0.7rem; margin-inline-end: 0.2rem; }
}

@media (forced-colors: active) {
  .key::before, .cursor { forced-color-adjust: none; }
  rect.in-pipe, .key.in-pipe::before { opacity: 0.3; }
}
