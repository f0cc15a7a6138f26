.outcome {
  --tone: var(--foreground);
  min-height: 5.6rem;
  padding: 0.7rem 0.85rem;
  border-radius: 8px;
  background: color-mix(in srgb, var(--tone) 8%, transparent);
}

.good { --tone: var(--target); }
.bad { --tone: var(--hot); }

p { margin: 0; }
.headline { display: flex; align-items: center; gap: 0.4rem; color: var(--tone); font-size: 1.15rem; font-weight: 700; }
.detail { font-size: 0.85rem; }
