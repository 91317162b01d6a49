.toolbar { display: flex; align-items: center; gap: .25rem; padding: .4rem .75rem .4rem 1rem; }
.sing { min-width: 10.5rem; margin-right: auto; }
