.timeline { --names: 7.5rem }
.slider { display: flex; align-items: center; gap: 0; color: var(--muted-foreground) }
.slider span { flex: none; min-width: var(--names); padding-right: 0.5rem }
.slider input { flex: 1; margin: 0 }

.chart {
  display: grid;
  grid-template-columns: var(--names) repeat(var(--quarters), minmax(0.8rem, 1fr));
  grid-template-rows: 1.5rem repeat(var(--sections), 2rem);
  overflow-x: auto;
  isolation: isolate;
}

.hour {
  grid-row: 1 / -1;
  grid-column-end: span 4;
  padding-left: 0.3rem;
  border-left: 1px solid var(--border);
  color: var(--muted-foreground);
}

.name {
  position: sticky;
  left: 0;
  z-index: 2;
  grid-column: 1;
  overflow: hidden;
  background: var(--card);
  line-height: 2rem;
  text-overflow: ellipsis;
  white-space: nowrap;
}

.bar {
  container-type: inline-size;
  z-index: 1;
  display: flex;
  align-items: center;
  gap: 0.3rem;
  margin: 2px 1px;
  padding-inline: 0.35rem;
  overflow: hidden;
  border-radius: 5px;
  font-size: 0.8rem;
  font-weight: 600;
  text-decoration: none;
}

.bar span {
  display: -webkit-box;
  -webkit-box-orient: vertical;
  -webkit-line-clamp: 2;
  overflow: hidden;
  line-height: 1.1;
  text-overflow: ellipsis;
}

@container (max-width: 4.5rem) {
  .bar :global(svg) { display: none }
  .bar span { font-size: 0.7rem }
}

.cursor { grid-row: 2 / -1; justify-self: center; width: 2px; background: var(--primary) }

@media (max-width: 40rem) { .timeline { --names: 5rem } }
@media print { .slider, .cursor { display: none } .chart { grid-template-columns: 5rem repeat(var(--quarters), minmax(0, 1fr)) } }
