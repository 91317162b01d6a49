/* The understudies have a second line, and the two are no taller than a row of the score. */
.lineup { --chip: 1.5rem; display: grid; grid-template-columns: auto auto 1fr auto; align-content: center; align-items: center; gap: 2px .25rem; padding: 2px .4rem 2px 1rem; }
.lineup :global(.floating-panel) { white-space: normal; }
h2 { width: 4.2rem; margin: 0; font: 600 1.08rem/1.2 var(--font-heading); }

.understudies { grid-area: 2 / 1 / 3 / 5; display: flex; flex-wrap: wrap; align-items: center; gap: 2px 3px; min-height: 0; }
.then { padding: 0 .1rem; font: italic .85rem var(--font-heading); color: var(--muted-foreground); }

.lead-chip { display: flex; padding-right: .2rem; border-radius: 1rem; background: var(--popover); }
.lead, .add { height: var(--chip); min-height: 0; border-radius: 1rem; font-size: .85rem; }
.lead { --muted-foreground: #151226; width: 4.7rem; min-width: 0; padding-block: 0; border: 0; font-weight: 700; color: #151226; background-color: var(--singer); }
.add { grid-area: 1 / 4; gap: .2rem; min-width: 0; padding: 0 .4rem; border: 1px dashed var(--faint); color: var(--muted-foreground); background: none; font-weight: 400; }
.add:hover { border-color: var(--candle); color: var(--candle); }

.understudies :global(.sortable-row) { gap: 0; height: var(--chip); min-height: 0; padding: 0; border-radius: 1rem; white-space: nowrap; background: var(--popover); }
.understudies :global(.sortable-handle) { width: 1.2rem; min-width: 0; height: var(--chip); min-height: 0; padding: .28rem .2rem .28rem .375rem; background-size: 5px 5px; }
.name { color: var(--singer); font-size: .85rem; vertical-align: middle; }

.octave { display: inline-flex; justify-content: center; align-items: center; gap: 0; width: 1.6rem; min-width: 0; height: var(--chip); min-height: 0; padding: 0; border: 0; border-radius: .5rem; vertical-align: middle; font-size: .7rem; font-weight: 700; color: var(--muted-foreground); background: none; }
/* With forced colors, the look gives a select an arrow, for which this one has no room. */
.octave::after { content: none; }
.octave:hover { color: var(--candle); }
.octave.moved { color: #151226; background: var(--candle) padding-box; border: 3px solid transparent; }
.drop { display: inline-grid; place-items: center; width: 1.3rem; height: var(--chip); min-height: 0; vertical-align: middle; font-size: .8rem; color: var(--muted-foreground); }
.drop:hover { color: var(--fault); }

.menu-heading { display: grid; margin: 0 0 .25rem; padding: .35rem .5rem .5rem; border-bottom: 1px solid var(--border); }
.menu-heading small { color: var(--muted-foreground); }

/* The marks stand in columns, since every row leaves room for the tick, and no words can push them. */
.lineup :global([role=option]) { display: grid; grid-template-columns: minmax(0, 1fr) .75rem; }
.candidate { display: grid; flex: 1; grid-template-columns: 2.8rem minmax(0, 1fr) auto; align-items: center; gap: .3rem; }
.candidate b { color: var(--singer); }
.candidate small { color: var(--muted-foreground); }
.candidate em { display: block; color: var(--candle); }
.setting { display: grid; grid-template-columns: minmax(0, 8rem) auto; align-items: center; }
.fit { display: flex; gap: 2px; }
.fit i { width: 1.05rem; border-radius: 3px; font-style: normal; font-size: .75rem; line-height: 1.05rem; text-align: center; color: var(--faint); }
.fit .suits { color: #0e2a1a; background: #86dca4; }
.fit .strains { color: var(--fault); background: #ff7b861f; }

@media (width <= 75rem) {
  .lineup { padding-inline: .5rem .25rem; }
}

/* Above its row of doors, a lineup has room for one long line. */
@media (40rem < width <= 62rem) {
  .lineup { display: flex; flex-wrap: wrap; padding-block: .3rem; }
}

@media (width <= 40rem) {
  .lineup { padding-block: .25rem; }
}

/* What doesn't fit beside a name goes below it. */
@media (width < 20rem) {
  .lineup { display: flex; flex-wrap: wrap; }
  .candidate { grid-template-columns: 2.8rem minmax(0, 1fr); gap: 0 .3rem; }
  .setting { grid-template-columns: minmax(0, 1fr); }
  .fit { grid-column: 1 / -1; padding-bottom: .3rem; }
}
