.headline { display: grid; gap: .4rem; min-width: 0 }
h1 { font-size: clamp(1.9rem, 4.2vw, 3.1rem); line-height: 1.05; letter-spacing: -.02em }
.kicker { display: flex; flex-wrap: wrap; align-items: center; gap: .3rem .7rem; padding-right: 4.5rem; color: var(--foreground); font-weight: 600 }
.verdict { padding: .15rem .5rem; background: var(--gap-color); color: var(--background); font-size: .75rem; letter-spacing: .08em; text-transform: uppercase }
.verdict.covered { background: var(--covered-color) }
.standfirst { color: var(--muted-foreground); font: 1.2rem/1.35 var(--font-heading) }
.sample-warning { width: fit-content; margin-top: .2rem; padding: .2rem .6rem; border-left: 4px solid; background: var(--gap-tint); color: var(--gap-color); font-weight: 700 }
