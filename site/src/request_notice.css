.request { display: flex; flex-wrap: wrap; align-items: center; justify-content: space-between; gap: .6rem 1.5rem; padding: .8rem .9rem; border: 1px solid var(--foreground); border-left-width: 4px; background: var(--highlight) }
p { margin: 0; font-size: 1.05rem; overflow-wrap: anywhere }
.phone { white-space: pre }
