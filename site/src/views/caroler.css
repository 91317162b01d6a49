.caroler { --skin: #f3c9a5; }
.singer-bea, .singer-finn { --skin: #b9805a; }
.singer-dot, .singer-hugo { --skin: #dca67c; }

.shadow { fill: #8e9cd0; opacity: .5; }
.boots { fill: none; stroke: #1c2040; stroke-width: 4; stroke-linecap: round; stroke-linejoin: round; }
.coat { fill: color-mix(in oklab, var(--singer) 48%, #191c42); }
.face { fill: var(--skin); }
.scarf { fill: none; stroke: var(--singer); stroke-width: 4.5; stroke-linecap: round; stroke-linejoin: round; }
.hat { fill: var(--singer); stroke: #1c204066; stroke-width: .7; }
.top-hat { fill: #1c2040; }
.bobble { fill: white; }
.eyes { fill: none; stroke: #2a1712; stroke-width: 1.4; stroke-linecap: round; }
.songbook { fill: var(--paper); stroke: #8a7a58; stroke-width: .7; }
.lantern { fill: #ffe9a8; stroke: #1c2040; stroke-width: 1.3; }
text { font: 700 10.5px var(--font-sans); text-anchor: middle; fill: #1c2550; }

.mouth { fill: #4a1519; transform-box: fill-box; transform-origin: center; animation: open .14s ease-out; }
.rising-note { fill: var(--singer); stroke: var(--singer); stroke-width: 1.6; animation: rise .9s ease-out forwards; }
.straining .face { fill: #f2606b; }
.straining .rising-note { fill: var(--fault); stroke: var(--fault); rotate: 14deg; }

@keyframes open { from { scale: .6 .2; } }
@keyframes rise { to { translate: 3px -26px; opacity: 0; } }

@media (prefers-reduced-motion: reduce) {
  .mouth, .rising-note { animation: none; }
}
