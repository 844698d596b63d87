.diagram {
  --solid: 4px;
  --strip: 12px;
  display: grid;
  grid-template: repeat(var(--rows), minmax(0, 1fr)) / repeat(var(--columns), minmax(0, 1fr));
  aspect-ratio: var(--columns) / var(--rows);
  width: min(100%, calc(var(--tallest, 24rem) * var(--columns) / var(--rows)));
  min-height: 0;
  margin-inline: auto;
  isolation: isolate;
  print-color-adjust: exact;
}

/* An outline is centered on the edge, so two neighbors draw the same wall. */
.section {
  container-type: size;
  outline: var(--solid) solid var(--masonry);
  outline-offset: calc(var(--solid) / -2);
  background: var(--tone, var(--floor));
  color: var(--tone-text, var(--foreground));
}

.along { z-index: 1; display: grid; pointer-events: none }

.along.down {
  --direction: to bottom;
  --zigzag: url(/zigzag-down.svg) center top / 100% auto repeat-y;
  grid-row-end: span var(--length);
  width: var(--strip);
  margin: calc(var(--solid) / 2) calc(var(--strip) / -2);
}

.along.across {
  --direction: to right;
  --zigzag: url(/zigzag-across.svg) left center / auto 100% repeat-x;
  grid-column-end: span var(--length);
  height: var(--strip);
  margin: calc(var(--strip) / -2) calc(var(--solid) / 2);
}

/* A folding wall paints over the solid one that the sections have drawn. */
.wall { display: grid; background: var(--tone, var(--floor)) }
.wall::before { content: ""; background: var(--timber); mask: var(--zigzag) }

/* An open wall is stacked at each end of its track. */
.wall.open { position: relative }

.wall.open::before {
  background: linear-gradient(var(--direction), var(--timber) 9%, transparent 0 91%, var(--timber) 0);
}

.wall.open::after {
  content: var(--open-label, "open");
  position: absolute;
  top: 50%;
  left: 50%;
  translate: -50% -50%;
  color: var(--tone-text);
  font-size: 0.6rem;
  letter-spacing: 0.12em;
  text-transform: uppercase;
  white-space: nowrap;
}

.down .wall.open::after { rotate: -90deg }

.thumbnail { --solid: 2px; --strip: 6px; --tallest: 10rem; --open-label: "" }
.thumbnail .section:not(.free), .thumbnail .wall.open { background: color-mix(in srgb, var(--tone-edge) 45%, var(--tone)) }
.thumbnail .tile { padding: 0.15em; font-size: 0.75rem; font-weight: normal; line-height: 1.1 }

.hatched {
  background: repeating-linear-gradient(45deg, color-mix(in srgb, var(--masonry) 30%, transparent) 0 1px, transparent 0 6px);
}

.key { display: flex; align-items: center; gap: 0.5rem; margin: 0 }
.key .hatched { flex: none; width: 1.75rem; height: 1.25rem; border: 2px solid var(--masonry); background-color: var(--floor) }
