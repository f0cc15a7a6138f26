.knobs { display: grid; gap: 0.6rem; }
.note { margin: -0.3rem 0 0; font: italic 1rem/1.4 var(--font-serif); }
.band { fill: var(--term); opacity: 0.75; }
