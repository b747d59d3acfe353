.diagram { width: 100%; max-width: 27rem; border-radius: var(--radius); background: var(--sky); }

text { fill: var(--muted-foreground); font-size: 11px; dominant-baseline: central; }
line { stroke: #44517f; stroke-width: 3; stroke-linecap: round; }
line.open { stroke-dasharray: 1 6; }
circle { fill: #f3f5ff; }

.letter { text-anchor: middle; }
.figure { fill: var(--foreground); text-anchor: end; }
.suspect circle, .suspect .figure, .blamed { fill: var(--trouble); font-weight: 700; }
