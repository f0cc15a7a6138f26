@import "stet/look";

@palette { color: #22608f; gray: warm; buttons: ink }

:root {
  --font-serif: Charter, "Bitstream Charter", "Iowan Old Style", Georgia, "Liberation Serif", serif;
  --font-heading: var(--font-serif);
  --paper: light-dark(#f8f5ef, #161514);
  --plot: light-dark(#faf8f4, #191817);
  --target: light-dark(#17773f, #5fd18d);
  --hot: light-dark(#c2361f, #ff8a70);
  --scald: light-dark(#8f5f00, #f0c648);
  --cold: light-dark(#2069c4, #6fb1ff);
  /* The room to the left of a chart, for its scale, and for the play button below that. */
  --gutter: 2.6rem;
  /* The room to the right of a chart. The map, the scrubber and the time slider end there too. */
  --end-gutter: 0.75rem;
  /* The width of a slider's thumb, whose middle stops half of this short of each end. */
  --thumb: 1.125rem;
}

html, body { background: var(--paper); }
main { max-width: 70rem; margin-inline: auto; padding: 0 1.25rem 5rem; }

/* The essay. */

main > header { padding-block: 2rem 0.25rem; text-align: center; }
h1 { margin: 0; font-size: clamp(2rem, 6vw, 3.4rem); line-height: 1.1; letter-spacing: -0.02em; }
main > header p { max-width: 38rem; margin: 0.6rem auto 0; font: 1.2rem/1.45 var(--font-serif); }

.prose { max-width: 40rem; margin-inline: auto; font: 1.18rem/1.58 var(--font-serif); }
section.prose { margin-top: 4rem; }
.prose h2 { margin: 0.2rem 0 0.9rem; font-size: clamp(1.5rem, 4vw, 2rem); line-height: 1.15; }
.prose p:not(.eyebrow) { margin-block: 0.9rem; }
.prose li { margin-block: 0.6rem; }
.prose p.small-print { margin-top: 3rem; color: var(--muted-foreground); font: 0.85rem/1.5 var(--font-sans); }
.prose strong { color: var(--term-text, inherit); }
strong.target { color: var(--target); }
strong.scald { color: var(--scald); }

/* Each term has one color, in the words, on its slider and in its band. */

.present { --term: #f0a020; --term-text: light-dark(#9c5a00, #f5b54d); }
.accumulated, .cap { --term: #8a68e0; --term-text: light-dark(#6540c4, #b9a2f7); }
.rate { --term: #12aec4; --term-text: light-dark(#087283, #4fd2e4); }

/* How safe a run is shows by more than color: solid, striped or hollow. */

.swatch { --ink: color-mix(in srgb, var(--tone) var(--depth, 100%), transparent); }
.swatch.safe { --tone: var(--target); background: var(--ink); }
.swatch.scalded { --tone: var(--scald); background: repeating-linear-gradient(135deg, var(--ink) 0 1.5px, rgb(240 190 60 / 0.35) 1.5px 4px); }
.swatch.unsettled { --tone: var(--hot); border: 1px solid var(--ink); background: color-mix(in srgb, var(--ink) 10%, transparent); }

/* A contrast theme strips backgrounds and recolors borders, but leaves an SVG's paint alone. So
   whatever says something by its paint opts out, here and in each view's own sheet. */

@media (forced-colors: active) {
  .swatch { forced-color-adjust: none; }
}

/* A figure has its controls beside its display, or below it on a narrow screen. */

.bench {
  display: grid;
  grid-template-columns: 19rem minmax(0, 1fr);
  margin: 1.5rem 0;
  border: 1px solid var(--border);
  border-radius: 14px;
  background: var(--card);
  box-shadow: 0 12px 32px -20px rgb(60 40 10 / 0.35);
  font-variant-numeric: tabular-nums;
}

.controls { display: flex; flex-direction: column; gap: 1rem; padding: 1.1rem; border-inline-end: 1px solid var(--border); }
.display { padding: 0.75rem 1rem; }

.knob { display: grid; grid-template-columns: 1fr auto; gap: 0.15rem 0.5rem; color: var(--term-text, inherit); font-size: 0.9rem; }
.knob input { grid-column: 1 / -1; }

/* A slider takes the color of the words around it. Each browser has its own names for the parts,
   and drops a rule that lists the other's. */

[type="range"] { width: 100%; height: 1.5rem; overflow: visible; appearance: none; color: var(--term, var(--foreground)); background: linear-gradient(currentColor 0 0) center / 100% 3px no-repeat; cursor: pointer; }
[type="range"]::-webkit-slider-runnable-track { height: auto; background: none; }
[type="range"]::-moz-range-track, [type="range"]::-moz-range-progress { background: none; }

[type="range"]::-webkit-slider-thumb {
  width: var(--thumb);
  height: var(--thumb);
  margin: 0;
  appearance: none;
  border: 3px solid;
  border-radius: 50%;
  background: var(--card);
  box-shadow: none;
}

[type="range"]::-moz-range-thumb {
  box-sizing: border-box;
  width: var(--thumb);
  height: var(--thumb);
  border: 3px solid;
  border-radius: 50%;
  background: var(--card);
}

@media (forced-colors: active) {
  [type="range"] { color: CanvasText; forced-color-adjust: none; }
}

.knob .setting { font-weight: 700; }

.buttons, .choices { display: flex; flex-wrap: wrap; gap: 0.4rem; }
.choices .eyebrow { flex-basis: 100%; }
.choices [aria-pressed="true"] { border-color: var(--foreground); background: var(--foreground); color: var(--card); }

.eyebrow {
  color: var(--muted-foreground);
  font: 600 0.72rem/1.4 var(--font-sans);
  letter-spacing: 0.07em;
  text-transform: uppercase;
}

@media (max-width: 54rem) {
  main { padding-inline: 0.75rem; }
  .bench { --plot-height: 7.5rem; grid-template-columns: minmax(0, 1fr); }
  .display { order: -1; padding: 0.5rem; }
  .controls { border-inline-end: 0; border-top: 1px solid var(--border); }
}
