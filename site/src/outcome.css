/* It has room for two lines of headline and three below, so that the sliders under it hold still. */
.outcome {
  --tone: var(--foreground);
  min-height: 8rem;
  padding: 0.7rem 0.85rem;
  border-radius: 8px;
  background: color-mix(in srgb, var(--tone) 8%, transparent);
}

.good { --tone: var(--target); }
.caution { --tone: var(--scald); }
.bad { --tone: var(--hot); }

p { margin: 0; }
.headline { display: flex; align-items: center; gap: 0.4rem; color: var(--tone); font-size: 1.15rem; font-weight: 700; line-height: 1.25; }
.detail { margin-top: 0.15rem; font-size: 0.85rem; line-height: 1.4; }
