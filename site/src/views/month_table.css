#months { --background: var(--card); max-width: 26rem; }
h3 { margin: 0 0 0.3rem; font-size: 1rem; }
