path { fill: none; stroke: currentColor; stroke-linecap: round; stroke-linejoin: round; }
circle, text { fill: currentColor; }
ellipse { fill: currentColor; stroke: currentColor; stroke-width: 1.2; }
ellipse.open { fill: var(--paper); stroke-width: 1.6; }

.clef path { stroke-width: 2.4; }
.clef text { font: 700 14px var(--font-heading); }
.time text { font: 700 19px "Times New Roman", "Liberation Serif", serif; text-anchor: middle; }
.accidental { stroke-width: 1.1; }
.flag { stroke-width: 1.6; }
.ledger { stroke-width: .8; }
