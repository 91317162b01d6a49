.lineup { display: grid; grid-template-columns: 4.4rem minmax(0, 1fr); align-items: center; padding: .3rem .4rem .3rem 1rem; }
h2 { margin: 0; font: 600 1.08rem var(--font-heading); }

.singers, .understudies { display: flex; flex-wrap: wrap; align-items: center; gap: .25rem; }
.then { padding: 0 .1rem; font: italic .85rem var(--font-heading); color: var(--muted-foreground); }

.lead, .add { height: 1.9rem; min-height: 0; border-radius: 1rem; font-size: .85rem; }
.lead { --muted-foreground: #151226; width: 4.7rem; min-width: 0; padding-block: 0; border: 0; font-weight: 700; color: #151226; background-color: var(--singer); }
.add { gap: .2rem; padding: 0 .4rem; border: 1px dashed var(--faint); color: var(--muted-foreground); background: none; font-weight: 400; }
.add:hover { border-color: var(--candle); color: var(--candle); }

.understudies :global(.sortable-row) { gap: 0; height: 1.9rem; min-height: 0; padding: 0 .1rem; border-radius: 1rem; background: var(--popover); }
.understudies :global(.sortable-handle) { width: 1.2rem; min-width: 0; height: 1.6rem; min-height: 0; padding: .33rem .2rem .33rem .375rem; background-size: 5px 5px; }
.understudies b { color: var(--singer); font-size: .85rem; vertical-align: middle; }
.drop { display: inline-grid; place-items: center; width: 1.4rem; height: 1.6rem; min-height: 0; vertical-align: middle; font-size: .8rem; color: var(--muted-foreground); }
.drop:hover { color: var(--fault); }

.hint { display: grid; margin: 0 0 .25rem; padding: .35rem .5rem .5rem; border-bottom: 1px solid var(--border); }
.hint small { color: var(--muted-foreground); }

.candidate { display: grid; flex: 1; grid-template-columns: 2.8rem 1fr auto; align-items: center; gap: .3rem; }
.candidate b { color: var(--singer); }
.candidate small { color: var(--muted-foreground); }
.fit { display: flex; gap: 2px; }
.fit i { width: 1.05rem; border-radius: 3px; font-style: normal; font-size: .75rem; line-height: 1.05rem; text-align: center; color: var(--faint); }
.fit .suits { color: #0e2a1a; background: #86dca4; }
.fit .strains { color: var(--fault); background: #ff7b861f; }

@media (max-width: 40rem) {
  .lineup { padding-left: .5rem; }
  .then { display: none; }
}
