figure { min-width: 0; margin: 0; }
.scroller { overflow-x: auto; }
.sheet { display: block; width: 100%; min-width: 40rem; }

.rule { stroke: currentColor; stroke-width: .7; opacity: .6; }
.unsung { color: #c4b796; }
.strained { color: #d11a2e; }

text { font: 13px var(--font-heading); fill: currentColor; }
.label { font-style: italic; fill: #7a6a4d; }
.singer { font-size: 15px; font-weight: 700; }
.unsung .singer { font-weight: 400; fill: #7a6a4d; }
.moved { font-size: 12px; font-weight: 700; fill: #8a5200; }
.syllable, .chord { text-anchor: middle; }
.chord { font-weight: 700; }
.syllable.lost { fill: var(--red-ink); text-decoration: line-through; }

.step rect { fill: none; }
.step circle { fill: #d99a26; }
.hollow rect { fill: #d11a2e12; }
.hollow circle { fill: none; stroke: #d11a2e; stroke-width: 1.6; }
.upside-down rect { fill: #1f62b01a; }
.upside-down path { fill: #1f62b0; }
.now rect { fill: #ffc44d80; }

figcaption { display: flex; flex-wrap: wrap; justify-content: end; gap: 0 .35rem; margin-top: .4rem; font-size: .8rem; color: #6c5d42; }
.key-strained { color: var(--red-ink); }
.key-upside-down { color: #1f62b0; }
