.bench { --valve-height: 6rem; }

.handle { font-size: 1rem; }

.handle input {
  --thumb: 2.25rem;
  height: var(--thumb);
  border-radius: 2rem;
  background: linear-gradient(to right in oklab, #2b7bdc, #c9bfd0, #e2432a);
  cursor: grab;
  touch-action: none;
}

.handle input:disabled { cursor: not-allowed; opacity: 0.45; }

@media (prefers-reduced-motion: no-preference) {
  .waiting input { animation: beckon 1.8s ease-out infinite; }
}

@keyframes beckon {
  from { box-shadow: 0 0 0 0 rgb(43 123 220 / 0.5); }
  to { box-shadow: 0 0 0 0.7rem rgb(43 123 220 / 0); }
}

/* On a phone the valve comes straight after the charts, so that both fit on the first screen. */
@media (max-width: 54rem) {
  .bench { --valve-height: 4rem; }
  .handle { order: -1; }
}

/* The middle of the valve's track is too pale to do without an edge. */
@media (forced-colors: active) {
  .handle input { border: 1px solid; }
}
