.route { display: grid; gap: 0; padding: .4rem 0; }
.route :global(.sortable-row) { gap: 0; min-width: 0; margin: 0 .25rem; padding: .15rem .2rem; background: var(--popover); }
.route :global(.sortable-handle) { width: 1.5rem; min-width: 0; height: 2rem; padding: .4375rem .375rem; background-size: 6px 6px; }

.house { display: grid; line-height: 1.2; white-space: nowrap; }
.house b { color: var(--singer); font-size: .85rem; }
.house small { color: var(--muted-foreground); font-size: .78rem; }

@media (width <= 75rem) {
  .route :global(.sortable-handle) { width: 1.1rem; padding-inline: .175rem; }
}

/* Just above a phone's 40rem, a house's name is still beside its handle. Where a scroll bar takes
   room too, "Hugo’s" would spill out of its house. By 44rem there's room to spare. */
@media (width <= 44rem) {
  .route :global(.sortable-row) { margin-inline: .1rem; }
}

@media (width <= 40rem) {
  .route :global(.sortable-row) { flex-direction: column; padding: 0 0 .25rem; text-align: center; }
  .route :global(.sortable-handle) { width: 100%; height: 1.5rem; min-height: 0; padding: .375rem calc(50% - 9px); }
  .house b { font-size: .68rem; letter-spacing: -.02em; }
  .house small { font-size: .7rem; }
}

@media (20rem <= width < 22.5rem) {
  .route :global(.sortable-row) { margin-inline: 1px; }
  .house b { font-size: .6rem; }
}
