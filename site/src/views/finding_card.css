.finding {
  display: grid;
  gap: 0.5rem;
  padding-top: 0.9rem;
  border-top: 1px solid var(--border);
  font-size: 0.93rem;
}

h3 { display: flex; align-items: baseline; gap: 0.5rem; margin: 0; font-size: 1rem; }
h3::before { content: ""; flex: none; width: 0.6rem; height: 0.6rem; border-radius: 50%; background: var(--primary); }
.impossible h3::before { background: var(--trouble); }
.finding :global(p) { color: #c3cbe3; }
.fixes { display: flex; flex-wrap: wrap; gap: 0.4rem; margin-top: 0.15rem; }
.fixes :global(.ghost) { box-shadow: inset 0 0 0 1px #2f3d69; }
