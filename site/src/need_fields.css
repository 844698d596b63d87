fieldset { display: grid; gap: 0.4rem }

.level {
  display: flex;
  align-items: center;
  gap: 0.6rem;
  width: 100%;
  padding: 0.45rem 0.7rem;
  border: 1px solid var(--border);
  border-radius: var(--radius);
  cursor: pointer;
}

.level:has(:checked) { border-color: var(--tone-edge); background: var(--tone); color: var(--tone-text) }
.level > span { flex: 1 }
.level small { display: block; color: inherit; opacity: 0.85 }
