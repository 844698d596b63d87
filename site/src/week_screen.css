.days { display: grid; gap: 1.25rem 0.6rem }
.day { display: flex; flex-direction: column; gap: 0.4rem }
h2 { padding-bottom: 0.35rem; border-bottom: 2px solid var(--border); font-size: 1rem }
h2 a { color: inherit; text-decoration: none }
.today h2 { border-color: var(--primary); color: var(--primary-text) }
.add { justify-content: start; color: var(--muted-foreground) }

.entry {
  display: grid;
  padding: 0.5rem 0.6rem;
  border-radius: var(--radius);
  line-height: 1.35;
  text-decoration: none;
  overflow-wrap: anywhere;
}

.entry small { color: inherit }
.hours { display: flex; align-items: center; justify-content: space-between }

@media (min-width: 56rem), print { .days { grid-template-columns: repeat(7, minmax(0, 1fr)) } }
@media print { .add { display: none } }
