line { stroke: var(--border); }
text { fill: var(--muted-foreground); font-size: 11px; }
.title { fill: var(--foreground); font-size: 12px; }
