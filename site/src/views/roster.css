.roster { min-width: 0; }
.roster :global(:is(table, thead, tr, th, td)) { --row-background: transparent; background: none; }
.who { display: flex; flex-wrap: wrap; align-items: baseline; gap: 0 .5rem; }
.who small { color: var(--muted-foreground); }
b { color: var(--singer); }

.range { display: block; min-width: clamp(8.5rem, 22vw, 19rem); border-radius: 1rem; background: #ffffff0d; }
.range > span { position: relative; display: flex; justify-content: space-between; padding: 0 .35rem; border-radius: 1rem; color: #151226; background: var(--singer); }
.range small { font-size: .7rem; font-weight: 700; line-height: 1.1rem; color: inherit; }

@media (width <= 40rem) {
  .roster :global(:is(th, td)) { padding-inline: .25rem !important; }
  .who { flex-direction: column; }
}
