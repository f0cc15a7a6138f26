.rig { --metal: light-dark(#4a443d, #8d867c); }
svg { display: block; width: 100%; }
path:not(.head), .travel, .opened { fill: none; }

.casing { stroke: var(--metal); stroke-width: 19; }
.water { stroke-width: 14; }

.body { fill: var(--card); stroke: var(--metal); stroke-width: 3; }
.travel { stroke: var(--input); stroke-width: 6; opacity: 0.4; }
.opened { stroke: var(--hot); stroke-width: 6; }
.needle { stroke: var(--foreground); stroke-width: 4; stroke-linecap: round; }
.hub { fill: var(--foreground); }

.jet { stroke-width: 3.5; stroke-linecap: round; stroke-dasharray: 7 13; }
.edge { stroke: var(--metal); stroke-width: 5; opacity: 0.5; }
.head { stroke: var(--metal); stroke-width: 3; stroke-linejoin: round; }
.sensor { fill: var(--metal); stroke: white; stroke-width: 2; }
.sensor.in-band { fill: #17a350; }

dl { display: flex; justify-content: space-between; margin: 0.15rem 0 0; }
dl div { display: flex; flex: 1; align-items: baseline; gap: 0 0.4rem; white-space: nowrap; }
dl div:nth-child(2) { justify-content: center; }
dl div:last-child { justify-content: end; }
dt { color: var(--muted-foreground); font-size: 0.8rem; }
dd { margin: 0; font-weight: 600; }
dl div:last-child dd { font-size: 1.35rem; line-height: 1.2; }
dd.in-band { color: var(--target); }

@media (max-width: 34rem) {
  dl div { flex-direction: column; font-size: 0.85rem; }
  dl div:nth-child(2) { align-items: center; }
  dl div:last-child { align-items: end; }
  dl div:last-child dd { font-size: 1.05rem; }
}
