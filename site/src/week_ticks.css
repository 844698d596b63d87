.ticks { display: grid; grid-template-columns: repeat(auto-fill, minmax(7.5rem, 1fr)); gap: 0 0.5rem }
label { display: flex; align-items: center; gap: 0.5rem; width: 100%; min-height: 2.5rem; margin: 0; cursor: pointer }
label:not(:has(:checked)) .date { color: var(--muted-foreground); text-decoration: line-through }
label small { display: block; margin-bottom: 0.3rem; font-size: 0.75rem; line-height: 1.2; overflow-wrap: anywhere }
