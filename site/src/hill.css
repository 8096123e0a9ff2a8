figure { margin: 0; container-type: inline-size }
figcaption { padding-top: .4rem; border-top: 1px solid var(--foreground); color: var(--muted-foreground); font-size: .8rem }
.hill, .drawing { position: relative }
.drawing > svg { display: block; width: 100%; height: auto }
.pointer { fill: none; stroke: var(--muted-foreground) }
ol { margin: 0; padding: 0; list-style: none }

.slot { position: absolute; display: flex; align-items: end }
.tag {
  display: grid; grid-template-columns: minmax(0, 1fr); place-content: center; gap: 0;
  width: 100%; height: auto; min-height: 0; max-height: 100%; margin: 0; padding: .4em .2em; overflow: hidden;
  border: 1px solid var(--foreground); border-bottom-width: 3px; border-radius: 0;
  background: var(--card); font-size: 1em; line-height: 1.15; text-align: center; white-space: normal;
}
.tag strong { max-height: 2.3em; overflow: hidden; text-overflow: ellipsis }
.tag small { overflow: hidden; color: inherit; font-size: .88em; text-overflow: ellipsis; white-space: nowrap }
.tag.mine { background: var(--highlight) }
.tag.wanted { border: 1.5px dashed; background: var(--gap-tint); color: var(--gap-color) }
button.wanted small { text-decoration: underline }
button.wanted:hover { background: var(--gap-color); color: var(--background) }
.mark { position: absolute; display: grid }
.mover { display: flex; align-items: center; justify-content: center; gap: .35em; min-width: 0; margin: 0; padding-inline: .3em; border: 1.5px dashed; border-radius: 1em; background: var(--card); color: var(--plan-color); font-weight: 600; line-height: 1.15 }
.mover b::after { content: "." }
.mover span { overflow: hidden; text-overflow: ellipsis; white-space: nowrap }
.lead .mover { max-width: 14em; padding: .35em .8em }
.lead { display: flex; align-items: center; gap: .6em }
.lead .tag { width: auto; min-width: 10em; max-width: 16em; padding-inline: 1em }
.lock { font-family: var(--font-heading) }
.lock b { font-family: var(--font-sans); font-size: 1.15em }
.lock u { text-decoration: underline dotted; text-underline-offset: .2em }
.bare .lock, .bare .keepers { color: var(--gap-color) }
.walk { font-family: var(--font-heading); font-style: italic; white-space: nowrap }

/* With room, all the words lie on the drawing and scale with it. */
@media (width >= 64rem) {
  .hill { font-size: 1.14cqw }
  .compact { display: none }
  .lead { position: absolute; z-index: 1; top: 6%; left: 0 }
  .lock, .walk { position: absolute; translate: -50% }
  .lock { display: grid; justify-items: center; gap: 0; height: auto; padding: .15em .6em; font-size: 1.2em; line-height: 1.1 }
}

/* Without it, the drawing keeps the initials, and the locks are listed under it. */
@media (width < 64rem) {
  .wide { display: none }
  .lead { margin-top: 1rem }
  .slot .tag { height: 100%; padding: 0; border-width: 1px; font-size: min(2.8cqw, 1rem) }
  .mark { min-height: 3.8cqw; margin-top: -3.6cqw; font-size: min(2.8cqw, 1rem) }
  .mark .mover { gap: .1em; padding: 0; border-width: 1px }
  ol { padding-block: .75rem }
  li { display: grid; grid-template-columns: 7rem 1fr; align-items: center; column-gap: .75rem }
  .lock { display: flex; justify-content: start; gap: .5em; border: 1px solid; font-size: 1rem }
  .keepers { overflow-wrap: anywhere; line-height: 1.2 }
  .walk { margin-left: 1.1rem; padding-left: .6rem; border-left: 2px dotted; color: var(--muted-foreground) }
}
