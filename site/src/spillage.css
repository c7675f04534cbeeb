.disc { fill: color-mix(in srgb, var(--blanket) 50%, var(--ink)); stroke: #fffcf5; stroke-width: 2.5; }
.teetering .disc { stroke: #ff3b21; stroke-width: 5; }
