@import "stet/look";

@palette { color: #f0b64e; gray: cool }

/* The layouts, from the widest to the narrowest. Each adds to those above it, unless a rule gives two widths.

   (any width)         Each lineup stands beside its row of doors, and the whole street shows.
   (width <= 75rem)    The same, with tighter cells. "too high" goes under a singer's name.
   (width <= 62rem)    One column. Each lineup is above its row of doors, and the street pans.
   (width <= 44rem)    The route's houses stand closer. Only they need it, as route_editor.css explains.
   (width <= 40rem)    A phone. Text and margins are smaller, and a house's handle is above its name.
   (width < 22.5rem)   Less than a 360-pixel phone. The tabs wrap, and the cells are as tight as they go.
   (width < 20rem)     Less than a 320-pixel phone. Controls wrap, and the score's doors scroll sideways.

   Widths are in rem, so large text makes a screen narrow. With 24-pixel text, 360 pixels are 15rem.
   The last two have "<", so that a phone of just that size gets the roomier layout.

   A media query can't use a variable, so each view's sheet writes these widths out. test/layout.py
   reads them from the sheets and measures the page at each. It fails if this list doesn't match. */

:root {
  --font-heading: "Iowan Old Style", "Palatino Linotype", Palatino, Georgia, "Liberation Serif", serif;
  --candle: #ffd27a;
  --fault: #ff7b86;
  --faint: #66729c;
  --hairline: #2a3358;
  --spotlight: #ffd27a1c;
  --snow: #d5def5;
  --paper: #f8f1df;
  --ink: #2b2418;
  --red-ink: #b3202f;
  background: #0b1026;
}

main {
  --background: #0b1026;
  --card: #151c3a;
  --popover: #1d264b;
  --border: #39446f;
  --muted-foreground: #a9b3d4;
  --page-margin: 1.25rem;
  max-width: 84rem;
  margin: 0 auto;
  padding: 0 var(--page-margin) 3rem;
  background: none;
}

body { background: none; }

/* Each singer has a color, which follows them all over the page. */
.singer-ada { --singer: #f7aede; }
.singer-bea { --singer: #f4dc6b; }
.singer-cleo { --singer: #ffab66; }
.singer-dot { --singer: #c1a5ff; }
.singer-eli { --singer: #aee06c; }
.singer-finn { --singer: #5fdcc4; }
.singer-gus { --singer: #7cbcff; }
.singer-hugo { --singer: #ddd6c8; }

.masthead { display: flex; flex-wrap: wrap; justify-content: space-between; align-items: end; gap: .5rem 2rem; padding: .9rem 0 .7rem; }
.masthead h1 { margin: 0; font-size: 1.9rem; line-height: 1.1; color: var(--candle); }
.masthead p { margin: .15rem 0 0; color: var(--muted-foreground); }
.masthead [role=tab] small { margin-left: .4rem; font-style: italic; font-weight: 400; }
[role=tabpanel] { margin: 0; padding: 0; }
[role=menuitem], [role=option] { white-space: normal; }

/* A toast may hold a link, which has no spaces to break at. */
.toast { overflow-wrap: anywhere; }

/* The route and the score share these columns, so that each door lines up with its house. */
.doors { display: grid; grid-template-columns: repeat(8, minmax(0, 1fr)); }

.reference { display: grid; grid-template-columns: minmax(0, 1fr) minmax(0, 1.25fr); gap: 2rem 3rem; margin-top: 2rem; padding: 0 1rem; }
.reference h2 { margin: 0 0 .75rem; font: 700 1.4rem var(--font-heading); color: var(--candle); }

@media (width <= 62rem) {
  .reference { grid-template-columns: minmax(0, 1fr); }
}

@media (width <= 40rem) {
  main { --page-margin: .4rem; }
  .masthead { padding-inline: .5rem; }
  .masthead h1 { font-size: 1.6rem; }
  .masthead [role=tablist] { width: 100%; justify-content: space-between; gap: .5rem; }
  .masthead [role=tab] { flex-direction: column; gap: 0; height: auto; padding-block: .3rem; font-size: .85rem; }
  .masthead [role=tab] small { margin: 0; }
  .reference { padding: 0 .5rem; }
}

@media (width < 22.5rem) {
  .masthead [role=tab] { flex: 0 1 auto; justify-content: end; white-space: normal; }
}
