footer { --gap: 1rem 2rem; margin-top: 1.5rem; font-size: 0.85rem; }
h2 { margin: 0 0 0.2rem; font-size: 0.9rem; }
p { margin: 0; color: var(--muted-foreground); }
