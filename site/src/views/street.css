.street { position: relative; overflow: hidden; border-radius: 1rem 1rem 0 0; background: linear-gradient(#111a45, #2b3577 55%, #6a5a9a 78%); }
svg { display: block; width: 100%; margin-bottom: -1px; }

.plot { cursor: grab; user-select: none; transition: translate .45s ease, scale .15s; }
.plot.held { cursor: grabbing; scale: 1.08; filter: drop-shadow(0 0 8px var(--candle)); transition: scale .15s; }
.street:has(.held) .plot:not(.held) { opacity: .55; }

.walker { pointer-events: none; transition: translate 1.1s ease-in-out, scale .9s ease-in, opacity .2s; }
.walker.indoors { scale: .6; opacity: 0; transition: translate .9s ease-in-out, scale .9s, opacity .25s .75s; }
.walker.walking > :global(g) { animation: trudge .28s ease-in-out infinite alternate; }
.walker.walking:nth-of-type(odd) > :global(g) { animation-direction: alternate-reverse; }

@keyframes trudge { from { rotate: -4deg; } to { rotate: 4deg; } }

/* The snow is a tile of flakes, which slides down by its own height and starts again. */
.snowfall {
  --tile: 170px;
  position: absolute;
  inset: calc(-1 * var(--tile)) 0 0;
  pointer-events: none;
  background:
    radial-gradient(circle at 12% 20%, #fffd 1.4px, transparent 2.2px),
    radial-gradient(circle at 43% 64%, #fffb 1.2px, transparent 2px),
    radial-gradient(circle at 68% 9%, #fffd 1.6px, transparent 2.4px),
    radial-gradient(circle at 87% 81%, #fffa 1px, transparent 1.8px);
  background-size: calc(1.37 * var(--tile)) var(--tile);
  animation: fall 7s linear infinite;
}
.snowfall.far { --tile: 110px; opacity: .4; animation-duration: 9s; }

@keyframes fall { to { translate: 0 var(--tile); } }

@media (width <= 62rem) {
  /* The picture is wider than the screen, and pans to keep the current door in the middle. */
  svg {
    --zoom: 150%;
    width: var(--zoom);
    max-width: none;
    margin-left: clamp(100% - var(--zoom), 50% - var(--zoom) * (4.5 + var(--door)) / 12, 0%);
    transition: margin-left 1.1s ease-in-out;
  }
}

@media (width <= 40rem) {
  svg { --zoom: 270%; }
}

@media (prefers-reduced-motion: reduce) {
  .snowfall, .walker.walking > :global(g) { animation: none; }
  svg, .plot, .walker, .walker.indoors { transition: none; }
}
