.tally { --pie-size: 2.5rem; display: flex; align-items: center; gap: .7rem; padding: .4rem .5rem .4rem 1rem; }
.total { display: grid; flex: 1; margin: 0; }
.total strong { font: 600 1.3rem var(--font-heading); color: var(--candle); }
.total small { font-size: .78rem; color: var(--muted-foreground); }

.flawless small { font-weight: 700; color: #86dca4; }
.flawless > :global(.pie) { filter: drop-shadow(0 0 8px var(--candle)); animation: hop .35s ease-out 6 alternate; }
@keyframes hop { to { translate: 0 -10px; rotate: -10deg; } }
@media (prefers-reduced-motion: reduce) { .flawless > :global(.pie) { animation: none; } }

.hint { display: grid; justify-items: start; gap: .6rem; outline: none; }
.hint p { margin: 0; }

@media (width < 20rem) {
  .tally { flex-wrap: wrap; justify-content: end; row-gap: 0; padding-left: .5rem; }
  .total { flex-basis: 9rem; }
}
