#months { max-width: 26rem; }
#months :global(tr) { --row-background: var(--card); }
h3 { margin: 0 0 0.3rem; font-size: 1rem; }
