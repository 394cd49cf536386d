.answer {
  display: flex;
  flex-wrap: wrap;
  align-items: center;
  justify-content: space-between;
  gap: 1rem 2rem;
}

.verdict { display: flex; flex: 1 1 26rem; align-items: center; gap: 1.1rem; }
.verdict h2 { margin: 0; font-size: 1.5rem; }
.verdict p { margin: 0.15rem 0 0; color: var(--muted-foreground); }
.verdict b { color: var(--foreground); }

.figure {
  font-size: clamp(2.75rem, 6vw, 4.25rem);
  font-variant-numeric: tabular-nums;
  line-height: 1;
  letter-spacing: -0.04em;
  color: var(--line);
}
.figure.danger { color: var(--destructive); }

.verdict .unfilled { color: var(--warning); font-weight: 650; }

.choices { display: grid; gap: 0.4rem; }
.counting { display: flex; flex-wrap: wrap; align-items: center; gap: 0.2rem 0.75rem; }
.counting small { color: var(--muted-foreground); }

.kinds { display: flex; flex-wrap: wrap; gap: 0.5rem; }

.kinds button {
  display: grid;
  flex: 1 1 auto;
  grid-template-columns: 1fr auto;
  align-items: center;
  gap: 0 0.9rem;
  width: auto;
  padding: 0.5rem 0.75rem;
  border: 1px solid var(--border);
  border-top: 3px solid var(--line);
  border-radius: var(--radius);
  background: var(--card);
  text-align: start;
}
.kinds button:hover { border-color: var(--line); }
.kinds button[aria-pressed="true"] {
  border-color: var(--line);
  background: color-mix(in oklab, var(--line) 16%, var(--card));
}
.kinds small { grid-row: 2; color: var(--muted-foreground); }
.spare { grid-row: 1 / 3; grid-column: 2; font-size: 1.15rem; font-weight: 650; color: var(--line); }
