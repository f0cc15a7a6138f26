.margin { grid-column: 1 / -1; margin-bottom: 0.4rem; }

/* Each cell is centered under its notch. The thumb makes 28 moves, and a cell is one move wide.
   So the strip reaches half a move past the middle of the thumb at each end. */
.cells { display: flex; height: 2rem; margin-inline: calc(var(--thumb) / 2 - (100% - var(--thumb)) / 28 / 2); }
.cells button { display: flex; flex: 1; min-width: 0; height: 100%; min-height: 0; padding: 0.35rem 0.5px; border-radius: 0; }

.swatch { flex: 1; align-self: stretch; }
.cells [aria-pressed="true"] { z-index: 1; padding-block: 0.2rem; }
[aria-pressed="true"] .swatch { box-shadow: 0 0 0 1px var(--card), 0 0 0 3px var(--foreground); }

.advice { margin: 0.15rem 0 0; font-size: 0.9rem; font-weight: 700; text-align: center; }

/* The look would put each cell in a box, and tint the chosen one. */
@media (forced-colors: active) {
  .cells button { border: 0; background: none; }
}
