.ledger { margin-top: 1rem; }
h2 { margin: 0; font-size: 1.1rem; }
.total-row { font-weight: 650; }
.ledger :global(tr:has(.total-row)) { --row-background: var(--muted); }
.ledger :global(td), .ledger :global(tbody th) { height: auto; padding-block: 0.3rem; }
