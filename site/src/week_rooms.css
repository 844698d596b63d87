.weeks { margin: 0; padding: 0; list-style: none }

li {
  display: grid;
  grid-template-columns: 6.5rem minmax(0, 1fr);
  align-items: center;
  gap: 0.2rem 0.5rem;
  min-height: 2.75rem;
  margin: 0;
  padding: 0.25rem 0.5rem;
  border-inline-start: 3px solid transparent;
}

li small { grid-column: 1 / -1; overflow-wrap: anywhere }
select { width: 100% }
.left-out { border-color: var(--warning); background: color-mix(in srgb, var(--warning) 10%, transparent) }
.lost { border-color: var(--destructive); background: color-mix(in srgb, var(--destructive) 10%, transparent) }
