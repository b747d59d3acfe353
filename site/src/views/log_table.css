.star { color: var(--star); }
.time, .julian, .reading { font-variant-numeric: tabular-nums; }
.struck { text-decoration: line-through; opacity: 0.6; }
.actions { display: inline-flex; gap: 0.15rem; }
.sighting { display: inline-grid; line-height: 1.25; }
.sighting small { font-size: 0.75rem; }
