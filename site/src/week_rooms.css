.weeks { margin: 0; padding: 0; list-style: none }

/* A list of rooms with long names gets a line of its own. */
li {
  display: flex;
  flex-wrap: wrap;
  align-items: center;
  gap: 0.2rem 0.5rem;
  min-height: 2.75rem;
  margin: 0;
  padding: 0.25rem 0.5rem;
  border-inline-start: 3px solid transparent;
}

b { flex: 0 0 5.75rem }
select { flex: 1 1 auto; width: auto; max-width: 100% }
small { flex-basis: 100%; overflow-wrap: anywhere }
.left-out { border-color: var(--warning); background: color-mix(in srgb, var(--warning) 10%, transparent) }
.lost { border-color: var(--destructive); background: color-mix(in srgb, var(--destructive) 10%, transparent) }
