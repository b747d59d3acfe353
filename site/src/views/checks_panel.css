.findings { display: grid; gap: 0.9rem; margin: 0; padding: 0; list-style: none; }
.findings:empty { display: none; }

.all-clear {
  display: flex;
  align-items: center;
  gap: 0.6rem;
  padding: 0.8rem;
  border-radius: var(--radius);
  background: #7fd9ab1a;
  color: var(--good);
}

.all-clear :global(svg) { flex: none; }
.about { display: block; margin: 0; font-size: 0.9rem; }
.about dt { color: var(--foreground); font-weight: 600; }
.about dd { margin: 0.1rem 0 0.75rem; color: var(--muted-foreground); }
