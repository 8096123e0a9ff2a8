.duty { padding: .5rem .75rem; background: var(--highlight); font-weight: 600 }
