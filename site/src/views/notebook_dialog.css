form { margin-top: 0.8rem; }
.lines { min-height: 10rem; max-height: 40dvh; font-family: var(--font-mono, monospace); }
.muted { font-size: 0.87rem; }
.misread { margin: 0; padding: 0; color: var(--trouble); font-size: 0.87rem; list-style: none; }
