.cutaway { display: grid; grid-template-columns: minmax(0, 1fr) minmax(0, 2fr); align-items: center; gap: 1.5rem; }
h3 small { color: var(--muted-foreground); font-weight: 400; }

circle { stroke: #0005; stroke-width: 0.6; }
path { fill: none; stroke: var(--muted-foreground); stroke-width: 0.7; }
text { fill: var(--foreground); font-size: 9px; }

.layer-0 { background: #d9964a; fill: #d9964a; }
.layer-1 { background: #e6e1d3; fill: #e6e1d3; }
.layer-2 { background: #8e9aab; fill: #8e9aab; }

@media (width >= 36rem) {
  .cable-fields { grid-template-columns: 2fr 1.3fr 1fr; }
}
@media (width < 36rem) {
  .cutaway { grid-template-columns: minmax(0, 1fr); gap: 0.5rem; }
  svg { width: 9rem; margin: auto; }
}
