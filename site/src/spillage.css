.disc { fill: color-mix(in srgb, var(--blanket) 50%, var(--ink)); stroke: #fffcf5; }
.teetering .disc { stroke: #ff3b21; }
