.knobs { display: grid; gap: 0.35rem; }

/* The note keeps its room when it's empty, so that nothing moves under the pointer. */
.note { min-height: 4.2rem; margin: -0.3rem 0 0; font: italic 1rem/1.4 var(--font-serif); }
.band { fill: var(--term); opacity: 0.75; }
.switch { margin-bottom: 0.3rem; font-size: 0.9rem; }

/* The map is taller than the picture that it replaces, so the charts give up some height. */
#workshop .display { --plot-height: 10.5rem; }

/* On a phone the sliders come straight after the charts, so that both can be seen at once. */
@media (max-width: 54rem) {
  .knobs { order: -1; }
  #workshop .display { --plot-height: 5.75rem; }
  #workshop .knobs { grid-template-columns: 1fr 1fr; align-items: end; gap: 0.2rem 1rem; }
  #workshop .stroke { grid-row: span 2; }
  #workshop .strength { grid-column: 1 / -1; }
  #workshop .knob, #workshop .switch { font-size: 0.72rem; }

  /* A setting has room for its longest words, or its label would wrap and unwrap as it's dragged. */
  #workshop .setting { min-width: 2.7em; text-align: end; }
  #workshop .stroke .setting { min-width: 3.5em; }
}
