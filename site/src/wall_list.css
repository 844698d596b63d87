ol, ul { margin: 0; padding: 0; list-style: none }

li {
  display: flex;
  flex-wrap: wrap;
  align-items: baseline;
  justify-content: space-between;
  column-gap: 0.5rem;
  margin: 0;
  padding-block: 0.4rem;
}

li + li { border-top: 1px solid var(--border) }
small { color: var(--muted-foreground) }
