.caption {
  display: block;
  align-content: center;
  min-height: 2.4rem;
  margin: 0;
  padding: 0 1rem .2rem;
  font: italic 1.25rem/1.2 var(--font-heading);
  text-align: center;
  color: #1c2550;
  background: var(--snow);
}

.advice { font-size: 1.1rem; }
.done { color: #566192; }
.now { border-radius: .2rem; background: var(--candle); }
.lost { color: var(--red-ink); text-decoration: line-through 1px; }

@media (width <= 40rem) {
  .caption { min-height: 3.1rem; font-size: 1.1rem; }
  .advice { font-size: 1rem; }
}
