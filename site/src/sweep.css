p { margin: 0; }

.bars { display: flex; gap: 2px; height: 6.2rem; padding-top: 1.1rem; border-bottom: 1px solid var(--input); }
.bars button { display: flex; flex: 1; align-items: end; min-width: 0; height: 100%; min-height: 0; padding: 0; border-radius: 0; }

.bar, .key { --tone: var(--hot); }
.settles { --tone: var(--target); }

.bar { position: relative; width: 100%; min-height: 2px; border-radius: 2px 2px 0 0; background: color-mix(in srgb, var(--tone) 40%, transparent); }
[aria-pressed="true"] .bar { background: var(--tone); }
.bar b { position: absolute; bottom: 100%; left: 50%; z-index: 1; translate: -50% 0; font-size: 0.75rem; }

.axis { display: flex; justify-content: space-between; color: var(--muted-foreground); font-size: 0.75rem; }
.key::before { content: "■"; margin-inline: 0.4rem 0.2rem; color: var(--tone); }
