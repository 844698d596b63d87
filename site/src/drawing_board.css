.board { --tallest: 32rem; user-select: none }
.choose { display: block; width: 100%; height: 100%; padding: 0; border-radius: 0 }
.square { z-index: -1; outline: 1px solid var(--border); outline-offset: -0.5px; cursor: crosshair }
.square:hover { background: var(--muted) }

.marked {
  z-index: 2;
  outline: 3px dashed var(--primary);
  outline-offset: -2px;
  background: color-mix(in srgb, var(--primary) 18%, transparent);
  pointer-events: none;
}
