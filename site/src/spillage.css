.disc { fill: color-mix(in srgb, var(--blanket) 50%, var(--ink)); stroke: #fffcf5; stroke-width: 2.5; }
.teetering .disc { stroke: #ffd23c; stroke-width: 4; stroke-dasharray: 6 4; }
