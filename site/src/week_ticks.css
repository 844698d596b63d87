.ticks { display: grid; grid-template-columns: repeat(auto-fill, minmax(7.5rem, 1fr)); gap: 0 0.5rem }
label { display: flex; align-items: center; gap: 0.5rem; width: 100%; min-height: 2.5rem; margin: 0; cursor: pointer }
label:not(:has(:checked)) span { color: var(--muted-foreground); text-decoration: line-through }
