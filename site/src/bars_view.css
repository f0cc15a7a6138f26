p { margin: 0; }

.bars { display: flex; gap: 2px; height: 6.2rem; padding-top: 1.1rem; border-bottom: 1px solid var(--input); }
.bars button { display: flex; flex: 1; align-items: end; min-width: 0; height: 100%; min-height: 0; padding: 0; border-radius: 0; }

.bar { --depth: 50%; position: relative; width: 100%; min-height: 2px; border-radius: 2px 2px 0 0; }
[aria-pressed="true"] .bar { --depth: 100%; }
.bar b { position: absolute; bottom: 100%; left: 50%; z-index: 1; translate: -50% 0; font-size: 0.75rem; }

.axis { display: flex; justify-content: space-between; color: var(--muted-foreground); font-size: 0.75rem; }

/* The look would put each bar in a box of full height, and fill the chosen one's. */
@media (forced-colors: active) {
  .bars button { border: 0; background: none; }
  .bar { --depth: 100%; }
  .bar b { background: Canvas; color: CanvasText; }
}
