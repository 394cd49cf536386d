.extensions {
  display: grid;
  grid-template-columns: auto 1fr;
  gap: 0.6rem;
  padding: 0.55rem 0.9rem;
  border: 1px solid color-mix(in oklab, var(--warning-mark) 45%, transparent);
  border-radius: var(--radius);
  background: var(--warning-soft);
  font-size: 0.875rem;
}
.extensions :global(svg) { margin-top: 0.2rem; color: var(--warning); }
strong { color: var(--warning); }
ul { display: flex; flex-wrap: wrap; gap: 0 0.75rem; margin: 0; padding: 0; list-style: none; }
li { margin: 0; }
