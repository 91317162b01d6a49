.overview { padding: 0 0 .5rem; background: var(--card); border-radius: 0 0 1rem 1rem; }

/* A band is a row's controls and then its doors, which take the two thirds that the street's houses do. */
.band { display: grid; grid-template-columns: 1fr 2fr; }
.band + .band { border-top: 1px solid var(--hairline); }

.slot { position: relative; display: grid; min-width: 0; padding: .25rem; cursor: pointer; }
.slot.current { background: var(--spotlight); }

.voice, .vacant { min-height: 3.2rem; margin: 0; border-radius: .45rem; }
.voice {
  display: grid;
  align-content: space-between;
  padding: .15rem .35rem .2rem;
  color: var(--singer);
  background: color-mix(in srgb, var(--singer) 13%, transparent);
}
.voice p { display: flex; justify-content: space-between; align-items: baseline; margin: 0; font-size: .8rem; white-space: nowrap; }
.voice small { color: var(--fault); font-size: .68rem; font-weight: 600; }
.voice .moved { color: var(--candle); line-height: 1; }
.voice:has(.moved) svg { height: .95rem; }
.voice svg { display: block; width: 100%; height: 1.35rem; fill: currentColor; }
.voice .strained { fill: var(--fault); }
.voice .now { fill: white; stroke: white; stroke-width: 2px; vector-effect: non-scaling-stroke; }
.voice.faulty { box-shadow: inset 0 0 0 1.5px var(--fault); }

.vacant { display: grid; place-items: center; border: 1px dashed var(--hairline); font-size: .75rem; text-align: center; }
.vacant.faulty { border-color: var(--fault); color: var(--fault); }

.lanterns h2 { align-self: center; margin: 0; padding: .25rem 0 .25rem 1rem; font: 600 1.08rem var(--font-heading); }
.lanterns h2 small { font: italic .85rem var(--font-heading); color: var(--muted-foreground); }
.idle { display: flex; flex-wrap: wrap; justify-content: center; align-content: center; gap: 0 .25rem; margin: 0; font-size: .72rem; line-height: 1.25; color: var(--muted-foreground); }
.idle b { color: var(--singer); }

.outcome { grid-template-rows: auto 1fr auto; justify-items: center; gap: .1rem; height: auto; padding: .5rem .25rem; border-radius: 0 0 .6rem .6rem; }
.outcome small { font-size: .72rem; white-space: normal; text-align: center; color: var(--muted-foreground); }
.outcome .fault { display: block; }
.outcome small.danger { color: var(--fault); }
.chords { display: flex; justify-content: center; align-items: center; gap: 1px; width: 100%; min-height: 6px; }
.chords i { flex: 0 1 5px; aspect-ratio: 1; border-radius: 50%; background: var(--candle); }
.chords i.hollow { background: none; box-shadow: inset 0 0 0 1px var(--fault); }
.chords i.upside-down { flex-basis: 6px; border-radius: 0; background: #8fd3ff; clip-path: polygon(0 0, 100% 0, 50% 100%); }
.pies { display: flex; gap: 2px; }

@media (width <= 75rem) {
  .voice p { flex-direction: column; line-height: 1.15; }
  .voice svg { height: 1.1rem; }
  .voice .moved { font-size: .6rem; letter-spacing: -.02em; }
  .faulty:has(.moved) p { line-height: 1; }
  .faulty:has(.moved) svg { height: .7rem; }
  .lanterns h2 { padding-left: .5rem; }
  .outcome small { font-size: .66rem; }
}

@media (width <= 62rem) {
  .band { grid-template-columns: minmax(0, 1fr); }
  .band + .band { padding-bottom: .25rem; }
  .outcome { --pie-size: min(1.5rem, 3.4vw); }
}

@media (width <= 40rem) {
  .slot { padding: .1rem; border-radius: .5rem; }
  .voice { padding-inline: .2rem; }
  .voice p { font-size: .72rem; }
  .voice small { font-size: .55rem; letter-spacing: -.02em; }
  .vacant, .idle { font-size: .65rem; }
  .idle { flex-direction: column; text-align: center; }
  .outcome { --pie-size: .85rem; padding-block: .4rem; }
  .outcome small { font-size: .6rem; line-height: 1.1; }
  .chords { flex-wrap: wrap; min-height: 17px; align-content: start; }
  .pies { gap: 0; }
}

@media (20rem <= width < 22.5rem) {
  .slot { padding-inline: 1px; }
  .voice { padding-inline: 1px; }
  .outcome { --pie-size: .7rem; }
}

/* Eight doors don't fit, so they scroll sideways, while the controls above each row stay put. */
@media (width < 20rem) {
  .overview { container-type: inline-size; overflow-x: auto; }

  /* The doors get the room that they have on a screen of 22.5rem, where their cells needn't be tightened. */
  .band { width: calc(22.5rem - 2 * var(--page-margin)); }
  .band > :global(:first-child) { position: sticky; left: 0; width: 100cqi; }
}
