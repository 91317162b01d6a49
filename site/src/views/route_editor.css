.route { display: grid; gap: 0; padding: .4rem 0; }
.route :global(.sortable-row) { gap: 0; min-width: 0; margin: 0 .25rem; padding: .15rem .2rem; background: var(--popover); }
.route :global(.sortable-handle) { width: 1.5rem; min-width: 0; height: 2rem; padding: .4375rem .375rem; background-size: 6px 6px; }

.house { display: grid; line-height: 1.2; white-space: nowrap; }
.house b { color: var(--singer); font-size: .85rem; }
.house small { color: var(--muted-foreground); font-size: .78rem; }
