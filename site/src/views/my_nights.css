.name { display: inline-grid; justify-items: start; line-height: 1.25; }
.date { text-align: start; }
.entries, .checks { font-variant-numeric: tabular-nums; }

header { display: flex; align-items: center; justify-content: space-between; gap: 1rem; }
h2 { margin: 0; }

/* Only the list scrolls, so the heading and "Close" stay in sight. */
@media screen {
  .wide-dialog[open] { display: flex; flex-direction: column; }
  header, .pages { flex: none; }
  .nights { min-height: 0; overflow-y: auto; }
}
