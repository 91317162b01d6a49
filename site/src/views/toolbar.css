.toolbar { display: flex; flex-wrap: wrap; align-items: center; gap: .25rem; padding: .4rem .75rem .4rem 1rem; }
.sing { min-width: 10.5rem; margin-right: auto; }

@media (width < 20rem) {
  .toolbar { justify-content: end; padding-inline: .5rem; }
  .sing { flex-basis: 100%; }
}
