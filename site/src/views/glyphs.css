path { fill: none; stroke: currentColor; stroke-linecap: round; stroke-linejoin: round; }
circle, text { fill: currentColor; }
ellipse { fill: currentColor; stroke: currentColor; stroke-width: 1.2; }
ellipse.open { fill: var(--paper); stroke-width: 1.6; }

.clef path { stroke-width: 2.4; }
.clef text { font: 700 14px var(--font-heading); }
.accidental { stroke-width: 1.1; }
.flag { stroke-width: 1.6; }
.ledger { stroke-width: .8; }
