.marker { fill: var(--ink); }
.outline { fill: #ffffff55; stroke: var(--ink); stroke-width: 2; stroke-linejoin: round; }
text { fill: var(--paper); font-size: 15px; font-weight: 600; text-anchor: middle; }
