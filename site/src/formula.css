.formula { margin-top: auto; padding-top: 0.8rem; border-top: 1px solid var(--border); }
p { margin: 0; }
.line { display: grid; grid-template-columns: 0.8rem 2.2rem 1fr; gap: 0.3rem; color: var(--term-text); font: 1rem/1.5 var(--font-serif); }
b { text-align: end; }
