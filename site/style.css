@import "stet/look";

@palette { color: #f0b64e; gray: cool }

:root {
  --font-heading: "Iowan Old Style", "Palatino Linotype", Palatino, Georgia, "Liberation Serif", serif;
  --candle: #ffd27a;
  --fault: #ff7b86;
  --faint: #66729c;
  --hairline: #2a3358;
  --spotlight: #ffd27a1c;
  --snow: #d5def5;
  --paper: #f8f1df;
  --ink: #2b2418;
  --red-ink: #b3202f;
  background: #0b1026;
}

main {
  --background: #0b1026;
  --card: #151c3a;
  --popover: #1d264b;
  --border: #39446f;
  --muted-foreground: #a9b3d4;
  max-width: 84rem;
  margin: 0 auto;
  padding: 0 1.25rem 3rem;
  background: none;
}

body { background: none; }

/* Each singer has a color, which follows them all over the page. */
.singer-ada { --singer: #f7aede; }
.singer-bea { --singer: #f4dc6b; }
.singer-cleo { --singer: #ffab66; }
.singer-dot { --singer: #c1a5ff; }
.singer-eli { --singer: #aee06c; }
.singer-finn { --singer: #5fdcc4; }
.singer-gus { --singer: #7cbcff; }
.singer-hugo { --singer: #ddd6c8; }

.masthead { display: flex; flex-wrap: wrap; justify-content: space-between; align-items: end; gap: .5rem 2rem; padding: .9rem 0 .7rem; }
.masthead h1 { margin: 0; font-size: 1.9rem; line-height: 1.1; color: var(--candle); }
.masthead p { margin: .15rem 0 0; color: var(--muted-foreground); }
.masthead [role=tab] small { margin-left: .4rem; font-style: italic; font-weight: 400; }
[role=tabpanel] { margin: 0; padding: 0; }
[role=menuitem], [role=option] { white-space: normal; }

/* A toast may hold a link, which has no spaces to break at. */
.toast { overflow-wrap: anywhere; }

/* The street, the route and the score share these columns, so that each door lines up with its house. */
.band { display: grid; grid-template-columns: 1fr 2fr; }
.doors { display: grid; grid-template-columns: repeat(8, minmax(0, 1fr)); }

.reference { display: grid; grid-template-columns: minmax(0, 1fr) minmax(0, 1.25fr); gap: 2rem 3rem; margin-top: 2rem; padding: 0 1rem; }
.reference h2 { margin: 0 0 .75rem; font: 700 1.4rem var(--font-heading); color: var(--candle); }

/* A narrow screen has each lineup above its row of doors. */
@media (max-width: 62rem) {
  .band, .reference { grid-template-columns: minmax(0, 1fr); }
}

@media (max-width: 40rem) {
  main { padding-inline: .4rem; }
  .masthead { padding-inline: .5rem; }
  .masthead h1 { font-size: 1.6rem; }
  .masthead [role=tablist] { width: 100%; justify-content: space-between; gap: .5rem; }
  .masthead [role=tab] { flex-direction: column; gap: 0; height: auto; padding-block: .3rem; font-size: .85rem; }
  .masthead [role=tab] small { margin: 0; }
  .reference { padding: 0 .5rem; }
}

/* Widths are in rem, so large text makes a screen narrow. With 24-pixel text, 360 pixels are 15rem. */
@media (width < 22.5rem) {
  .masthead [role=tab] { flex: 0 1 auto; justify-content: end; white-space: normal; }
}
