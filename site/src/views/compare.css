p { margin: 0; }
b { color: var(--foreground); }

.suggestion {
  display: grid;
  grid-template-columns: 1fr auto;
  gap: 0 0.5rem;
  flex: 1 1 14rem;
  width: auto;
  padding: 0.45rem 0.75rem;
  border: 1px solid var(--line);
  border-radius: var(--radius);
  text-align: start;
}
.suggestion:hover { background: color-mix(in oklab, var(--line) 12%, var(--background)); }
.suggestion strong { color: var(--line); }
.suggestion small { grid-row: 2; }
.suggestion span { grid-area: 1 / 2 / 3; color: var(--line); font-weight: 650; }
.suggestions { min-height: 3.4rem; }
