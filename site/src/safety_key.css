p { display: flex; flex-wrap: wrap; justify-content: center; gap: 0 0.55rem; margin: 0; color: var(--muted-foreground); font-size: 0.75rem; }
.swatch { display: inline-block; width: 0.7rem; height: 0.7rem; margin-inline-end: 0.25rem; vertical-align: -1px; }
