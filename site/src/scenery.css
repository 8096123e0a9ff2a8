.bank, .leaves { fill: var(--leaves) }
.earth { fill: var(--earth) }
.water { fill: var(--water) }
.wall, .paper { fill: var(--background) }
.hull { fill: var(--foreground) }
.cabin { fill: var(--covered-color) }
.ink, .towpath, .gates { fill: none; stroke-linecap: round; stroke-linejoin: round }
.ink, .towpath, .gates, .outlined { stroke: var(--foreground); stroke-width: 1.4 }
.towpath { stroke-dasharray: 1 5 }
.gates { stroke-width: 3.5 }
.bare .wall { fill: var(--gap-tint) }
.bare .gates { stroke: var(--gap-color) }
text { fill: var(--foreground); font: italic 700 17px var(--font-heading); text-anchor: middle }

@media (prefers-reduced-motion: no-preference) {
  .boat { transition: translate 1.5s ease-in-out }
}
