.knobs { display: grid; gap: 0.6rem; }

/* The note keeps its room when it's empty, so that nothing moves under the pointer. */
.note { min-height: 4.2rem; margin: -0.3rem 0 0; font: italic 1rem/1.4 var(--font-serif); }
.band { fill: var(--term); opacity: 0.75; }
.switch { font-size: 0.9rem; }
