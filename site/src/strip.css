.fortnight { display: grid; grid-template-columns: minmax(0, 1fr); gap: .4rem }
.fortnight > .row { align-items: baseline; row-gap: 0 }
h2 { font-size: 1.1rem }
nav { display: grid; grid-auto-flow: column; grid-auto-columns: minmax(4.9rem, 1fr); gap: 0; overflow-x: auto; border-block: 1px solid var(--foreground) }

.miniature { position: relative; display: grid; align-content: start; gap: .2rem; padding: .4rem .4rem .5rem; color: var(--foreground); font-size: .75rem; line-height: 1.2; text-decoration: none; outline-offset: -2px }
.miniature + .miniature { border-left: 1px solid var(--border) }
.miniature:hover, .miniature[aria-current] { background: var(--card) }
.miniature[aria-current] { box-shadow: inset 0 0 0 2px var(--foreground) }
.day { font-size: .8rem }
.you { position: absolute; top: 3.6rem; right: .3rem; padding: 0 .25rem; border: 1px solid; background: var(--highlight); font-size: .7rem; font-weight: 700 }
.need { color: var(--muted-foreground) }
.need b { display: inline-block }
.or-moves { color: var(--plan-color); font-weight: 700 }
.sample { justify-self: start }
.covered .need { color: var(--covered-color); font-weight: 700 }
.nearly .need { color: var(--gap-color) }

.small-hill { flex: none; width: 4.1rem; height: 2.9rem }
.earth { fill: var(--earth) }
.covered .earth { fill: var(--leaves) }
rect { fill: var(--water) }
circle { fill: var(--foreground) }
.flag { fill: var(--foreground); stroke: var(--foreground); stroke-linejoin: round }
.missing { fill: var(--gap-tint); stroke: var(--gap-color); stroke-width: .8 }
.nearly .missing { fill: var(--gap-color) }

/* On a narrower screen, the two weeks go one above the other. */
@media (width < 76rem) {
  nav { grid-auto-flow: row; grid-template-columns: repeat(7, minmax(0, 1fr)) }
  .miniature:nth-child(n + 8) { border-top: 1px solid var(--border) }
  .miniature:nth-child(8) { border-left: 0 }
  .you { right: auto; left: min(2.6rem, 100% - 3.6rem) }
}

@media (width < 38rem) {
  .miniature { padding: .3rem .1rem; font-size: .64rem; text-align: center }
  .day { font-size: .72rem }
  .miniature .small-hill { width: 100%; height: auto }
  .need b { display: block; letter-spacing: -.03em }
  .sample { justify-self: center }
  .you { position: static; order: 1; padding: 0; font-size: inherit }
}

/* On the narrowest phones, a seventh of the width has no room for "Covered". */
@media (width < 23rem) {
  nav { grid-template-columns: repeat(5, minmax(0, 1fr)) }
  .miniature:nth-child(n + 6) { border-top: 1px solid var(--border) }
  .miniature:nth-child(8) { border-left: 1px solid var(--border) }
  .miniature:nth-child(5n + 1) { border-left: 0 }
}
