.overview { padding: 0 0 .5rem; background: var(--card); border-radius: 0 0 1rem 1rem; }
.band + .band { border-top: 1px solid var(--hairline); }

.slot { position: relative; display: grid; min-width: 0; padding: .25rem; cursor: pointer; }
.slot.current { background: var(--spotlight); }

.voice, .vacant { min-height: 2.9rem; margin: 0; border-radius: .45rem; }
.voice {
  display: grid;
  align-content: space-between;
  padding: .15rem .35rem .2rem;
  color: var(--singer);
  background: color-mix(in srgb, var(--singer) 13%, transparent);
}
.voice p { display: flex; justify-content: space-between; align-items: baseline; margin: 0; font-size: .8rem; white-space: nowrap; }
.voice small { color: var(--fault); font-size: .68rem; font-weight: 600; }
.voice svg { display: block; width: 100%; height: 1.35rem; fill: currentColor; }
.voice .strained { fill: var(--fault); }
.voice .now { fill: white; stroke: white; stroke-width: 2px; vector-effect: non-scaling-stroke; }
.voice.faulty { box-shadow: inset 0 0 0 1.5px var(--fault); }

.vacant { display: grid; place-items: center; border: 1px dashed var(--hairline); font-size: .75rem; text-align: center; }
.vacant.faulty { border-color: var(--fault); color: var(--fault); }

.outcome { justify-items: center; align-content: start; gap: .1rem; height: auto; padding: .5rem .25rem; border-radius: 0 0 .6rem .6rem; }
.outcome small { font-size: .72rem; color: var(--muted-foreground); }
.outcome small.danger { color: var(--fault); }
.chords { display: flex; flex-wrap: wrap; justify-content: center; gap: 1px; min-height: 5px; }
.chords i { width: 5px; height: 5px; border-radius: 50%; background: var(--candle); }
.chords i.hollow { background: none; box-shadow: inset 0 0 0 1px var(--fault); }
.pies { display: flex; gap: 2px; }
