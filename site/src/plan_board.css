.plan { gap: .5rem; margin-top: 1rem; padding: .8rem .9rem; border: 1px solid var(--plan-color); border-left-width: 4px; background: var(--card); overflow-wrap: anywhere }
ol, ul { display: grid; gap: .4rem; margin: 0; padding-left: 1.5rem }
li { margin: 0 }
ol li::marker { color: var(--plan-color); font-weight: 700 }
ul { color: var(--gap-color); list-style: "+  " }
