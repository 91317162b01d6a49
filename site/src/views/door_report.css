.report {
  display: grid;
  grid-template-columns: minmax(15rem, 27%) minmax(0, 1fr);
  gap: 1.5rem;
  margin-top: 1.25rem;
  padding: 1.4rem 1.5rem;
  border-radius: 1rem;
  color: var(--ink);
  background: var(--paper);
  --faint: #a3957a;
}

.eyebrow { margin: 0; font-size: .75rem; font-weight: 700; letter-spacing: .12em; text-transform: uppercase; color: #7a6a4d; }
h2 { margin: .15rem 0 .8rem; font: 700 1.5rem/1.2 var(--font-heading); }
ul { margin: 0; padding: 0; list-style: none; }

.merits { display: flex; flex-wrap: wrap; gap: .3rem 1rem; font-size: .9rem; font-weight: 600; }
.merits li { display: flex; align-items: center; gap: .3rem; margin: 0; }
.merits .missed { color: #7a6a4d; text-decoration: line-through; font-weight: 400; }

.remarks { display: grid; gap: .55rem; margin-top: 1rem; font: 1rem/1.35 var(--font-heading); }
.remarks li { margin: 0; padding-left: .7rem; border-left: 3px solid #d9ccae; }
.remarks .complaint { border-color: var(--red-ink); color: var(--red-ink); }
.remarks .praise { border-color: #2f7048; color: #2f7048; }

.hear { min-width: 9.5rem; margin-top: 1.1rem; color: var(--paper); background: #1c2550; }
.hear:hover { background: #303c78; }

@media (width <= 62rem) {
  .report { grid-template-columns: minmax(0, 1fr); padding: 1rem; }
}
