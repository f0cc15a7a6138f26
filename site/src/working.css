.working {
  display: flex;
  flex-wrap: wrap;
  align-content: start;
  align-items: baseline;
  gap: 0.25rem 0.4rem;
  margin: 0.4rem 0 0;
  font-size: 0.85rem;
}

.moment { min-width: 7em; color: var(--muted-foreground); }
.held { color: var(--hot); }
.cut-off { color: var(--cold); }

.term {
  padding: 0.1rem 0.45rem;
  border-inline-start: 0.45rem solid var(--term);
  border-radius: 4px;
  background: color-mix(in srgb, var(--term) 14%, transparent);
}

/* Room is kept for every line that it can need, so that what's below never jumps. */
@media (max-width: 68rem) {
  .working { min-height: 3.2rem; font-size: 0.75rem; }
}

@media (max-width: 30rem) {
  .working { min-height: 4.6rem; }
}

@media (forced-colors: active) {
  .term { color: CanvasText; forced-color-adjust: none; }
}
