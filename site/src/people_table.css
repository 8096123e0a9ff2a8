small { display: block }
.toggles { gap: .35rem }
.toggle { border: 1px dashed var(--input); background: none; color: var(--muted-foreground) }
.toggle[aria-pressed=true] { border: 1px solid; background: color-mix(in srgb, var(--leaves) 40%, var(--card)); color: var(--covered-color); font-weight: 700 }
