line { stroke: var(--border); }
text { fill: var(--muted-foreground); font-size: 11px; }
.title { fill: var(--foreground); font-size: 12px; }

/* A chart shrinks on a phone, so its text has to start larger. */
@media (width < 36rem) {
  text, .title { font-size: 15px; }
}
