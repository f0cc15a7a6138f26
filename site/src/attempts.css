p { margin: 0; }
ol { margin: 0.2rem 0 0; padding: 0; list-style: none; font-size: 0.85rem; }
li { margin: 0; }
b { float: inline-end; font-weight: 600; }
.good { color: var(--target); }
.bad { color: var(--muted-foreground); }
