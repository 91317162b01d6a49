.guide { line-height: 1.45; }
ol { margin: 0; padding-left: 1.25rem; }
ol li::marker { color: var(--candle); font-weight: 700; }
li { margin: 0 0 .45rem; }
h3 { margin: 1rem 0 .5rem; font: 600 1.1rem var(--font-heading); }
ul { margin: 0; padding: 0; list-style: none; }
ul li { display: flex; align-items: start; gap: .5rem; }
p { margin: .75rem 0 0; color: var(--muted-foreground); }
