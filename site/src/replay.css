.charts { position: relative; }

/* This lies exactly over the plots. A finger can still scroll the page up and down through it. */
.scrubber { position: absolute; inset: 0 0.75rem 0 var(--gutter); cursor: crosshair; touch-action: pan-y; }

.transport { display: grid; grid-template-columns: var(--gutter) 1fr; align-items: center; margin-inline-end: 0.75rem; }

/* The button ends short of the slider's overhang. On a touch screen it's too wide for the rest of
   the gutter, and juts into the figure's padding. */
.transport button { justify-self: end; margin-inline-end: 0.7rem; }

/* The slider overhangs by half a thumb, so that the thumb stays under the charts' cursor. */
.transport :global(input) { color: var(--muted-foreground); width: calc(100% + 1.125rem); max-width: none; margin-inline: -0.5625rem; }
