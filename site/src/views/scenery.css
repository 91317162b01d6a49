.moon { fill: #fff4d2; }
.hills { fill: #3b4486; }
.snow { fill: var(--snow); }
.fir { fill: #173f4a; }
.tracks { fill: none; stroke: #b9c5e8; stroke-width: 22; stroke-linecap: round; opacity: .55; }

.stone { fill: #59608f; }
.stone.shaded { fill: #484f7e; }
.spire { fill: #3d4373; }
.chimney { fill: #7a5560; }
.lit { fill: var(--candle); }
.hands { fill: none; stroke: #232850; stroke-width: 1.5; stroke-linecap: round; }

.wall { fill: color-mix(in oklab, var(--singer) 36%, #191c42); }
.house:hover .wall { fill: color-mix(in oklab, var(--singer) 48%, #191c42); }
.roof, .sills { fill: none; stroke: #eef2ff; stroke-width: 8; stroke-linecap: round; stroke-linejoin: round; }
.sills { stroke-width: 3; }
.sign { fill: var(--paper); }
text { font: 700 13px var(--font-heading); text-anchor: middle; fill: var(--ink); }

.window, .door, .resident, .doorlight, .wreath { transition: fill .4s, opacity .4s; }
.window { fill: #1b2048; }
.bars { stroke: color-mix(in oklab, var(--singer) 36%, #191c42); stroke-width: 2; }
.resident { fill: #5a3524; opacity: 0; }
.home .window { fill: var(--candle); }
.home .resident { opacity: 1; }

.door { fill: var(--singer); }
.wreath { fill: none; stroke: #1f6b45; stroke-width: 3; }
.doorlight { fill: #ffe3a0; opacity: 0; pointer-events: none; }
.open .door { fill: #fff0c4; }
.open .wreath { opacity: 0; }
.open .doorlight { opacity: .7; }
