svg { display: block; width: 100%; overflow: visible; }
polyline { fill: none; stroke: var(--line); stroke-width: 1.5; pointer-events: none; }

.mark { cursor: pointer; opacity: 0.45; }
.mark circle { fill: var(--muted-foreground); stroke: transparent; stroke-width: 5; }
.mark path { stroke: var(--destructive); stroke-width: 1.8; }
.mark:hover, .mark.best { opacity: 1; }
.mark.best circle { fill: var(--line); stroke: var(--line); stroke-width: 2; }
.over { fill: var(--destructive); font-size: 11px; }

.present { pointer-events: none; }
.present circle { fill: none; stroke: var(--foreground); stroke-width: 2; }
.present text { fill: var(--foreground); font-size: 12px; font-weight: 650; paint-order: stroke; stroke: var(--background); stroke-width: 3; }
