.bench { --valve-height: 6rem; }

.handle { font-size: 1rem; }

.handle input {
  height: 2.25rem;
  overflow: visible;
  appearance: none;
  border-radius: 2rem;
  background: linear-gradient(to right in oklab, #2b7bdc, #c9bfd0, #e2432a);
  cursor: grab;
  touch-action: none;
}

.handle input:disabled { cursor: not-allowed; opacity: 0.45; }

/* Each browser has its own name for a slider's thumb, and drops a rule that lists the other's. */
.handle input::-webkit-slider-thumb {
  width: 2.25rem;
  height: 2.25rem;
  appearance: none;
  border: 3px solid #26221e;
  border-radius: 50%;
  background: white;
  box-shadow: none;
}

.handle input::-moz-range-thumb {
  box-sizing: border-box;
  width: 2.25rem;
  height: 2.25rem;
  border: 3px solid #26221e;
  border-radius: 50%;
  background: white;
}

@media (prefers-reduced-motion: no-preference) {
  .waiting input { animation: beckon 1.8s ease-out infinite; }
}

@keyframes beckon {
  from { box-shadow: 0 0 0 0 rgb(43 123 220 / 0.5); }
  to { box-shadow: 0 0 0 0.7rem rgb(43 123 220 / 0); }
}
