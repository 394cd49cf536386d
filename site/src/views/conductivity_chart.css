svg { display: block; width: 100%; overflow: visible; }
polyline { fill: none; stroke: var(--primary-text); stroke-width: 2; }
circle { fill: var(--primary-text); }
.guess { stroke: var(--warning-mark); stroke-dasharray: 5 3; stroke-width: 2.5; }
text { fill: var(--warning); font-size: 12px; }
