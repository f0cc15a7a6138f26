.charts { position: relative; }

/* This lies exactly over the plots. A finger can still scroll the page up and down through it. */
.scrubber { position: absolute; inset: 0 var(--end-gutter) 0 var(--gutter); cursor: crosshair; touch-action: pan-y; }

.transport { display: grid; grid-template-columns: var(--gutter) 1fr; align-items: center; margin-inline-end: var(--end-gutter); }

/* The button leaves room for the slider's overhang, and a gap of about two pixels. On a touch screen
   it's too wide for the rest of the gutter, and juts into the figure's padding. */
.transport button { justify-self: end; margin-inline-end: calc(var(--thumb) / 2 + 0.1375rem); }

/* The slider overhangs by half a thumb, so that the thumb stays under the charts' cursor. */
.transport :global(input) { color: var(--muted-foreground); width: calc(100% + var(--thumb)); max-width: none; margin-inline: calc(var(--thumb) / -2); }
