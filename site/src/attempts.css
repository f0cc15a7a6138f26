p { margin: 0; }
ol { margin: 0.2rem 0 0; padding: 0; list-style: none; font-size: 0.85rem; }
li { display: flow-root; margin: 0; }
b { float: inline-end; font-weight: 600; }
.good { color: var(--target); }
.caution { color: var(--scald); }
.bad { color: var(--muted-foreground); }
