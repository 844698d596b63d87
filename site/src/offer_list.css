ul {
  display: grid;
  grid-template-columns: repeat(auto-fill, minmax(min(17rem, 100%), 1fr));
  gap: 0.75rem;
  margin: 0;
  padding: 0;
  list-style: none;
}

li { display: grid; margin: 0 }

.offer {
  display: flex;
  flex-direction: column;
  align-items: stretch;
  justify-content: start;
  gap: 0;
  padding: 0.9rem;
  border: 1px solid var(--border);
  border-radius: calc(var(--radius) * 1.5);
  background: var(--card);
  text-align: start;
}

.offer:hover { border-color: var(--primary); box-shadow: 0 0 0 1px var(--primary) }
.room { margin-top: 0.7rem; overflow-wrap: anywhere }
.offer small { flex: 1 }
.partial { border: 2px dashed var(--warning) }
.dates { display: flex; gap: 0.4rem; margin-top: 0.4rem; font-weight: 600; white-space: normal }
.dates svg { flex: none; margin-top: 0.2em }
.other-times { --gap: 0.5rem }
.choose { margin-top: 0.6rem }
.offer:hover .choose { background: var(--primary); color: var(--primary-foreground) }
