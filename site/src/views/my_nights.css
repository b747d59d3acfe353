.name { display: inline-grid; justify-items: start; line-height: 1.25; }
.date { text-align: start; }
.entries, .checks { font-variant-numeric: tabular-nums; }
