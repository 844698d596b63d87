/* The slider stays right under the floor, and the walls move up beside it if there's room. */
.panels { grid-auto-flow: dense; align-items: stretch }
.full-width { grid-column: 1 / -1 }

.week-strip { display: grid; grid-template-columns: repeat(7, minmax(0, 1fr)); gap: 0.375rem }

.week-strip a {
  display: flex;
  flex-wrap: wrap;
  align-items: center;
  justify-content: space-between;
  gap: 0.25rem;
  padding: 0.45rem 0.7rem;
  border: 1px solid var(--border);
  border-radius: var(--radius);
  background: var(--card);
  color: inherit;
  text-decoration: none;
}

.week-strip a:hover { border-color: var(--primary) }
.week-strip a[aria-current] { border-color: var(--primary); box-shadow: 0 0 0 1px var(--primary) }
.dots { display: flex; flex-wrap: wrap; justify-content: center; gap: 3px }
.dots i { width: 7px; height: 7px; border-radius: 50%; background: var(--tone-edge) }

@media (max-width: 40rem) {
  .week-strip a { flex-flow: column; justify-content: start; padding: 0.3rem; text-align: center }
  .week-strip b { display: block }
}
