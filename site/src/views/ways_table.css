.by-plate { display: inline-flex; gap: 2px; font-size: 0.8rem; font-variant-numeric: tabular-nums; }
.by-plate span { min-width: 1.7rem; padding: 0.1rem 0.15rem; border-radius: 0.2rem; background: var(--muted); color: var(--muted-foreground); text-align: center; }
.by-plate .mounted { background: color-mix(in oklab, var(--line) 22%, var(--background)); color: var(--foreground); font-weight: 650; }
.ways :global(tr:has(.now)) { --row-background: color-mix(in oklab, var(--line) 8%, var(--background)); }

/* "Extra sets" takes two lines, since the narrowest panel has no width to spare. */
.ways :global(thead th:nth-child(2) *) { white-space: normal; text-align: end; }

/* In a narrower window the rows are cards, whose padding holds their labels. */
@media (width > 48rem) {
  .tight :global(:is(th, td):not(:first-child)) { padding-inline-start: 6px; }
  .tight :global(:is(th, td):not(:last-child)) { padding-inline-end: 6px; }
  .tight :global(:is(th, td):nth-child(3)) { padding-inline-start: 18px; }
}
