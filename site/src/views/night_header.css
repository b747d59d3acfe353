.night {
  display: flex;
  flex-wrap: wrap;
  align-items: end;
  justify-content: space-between;
  gap: 1rem 2rem;
}

hgroup { gap: 0; }
hgroup p { margin: 0; font: italic 1.05rem var(--font-heading); color: var(--muted-foreground); }
h1 { margin: 0; font-size: clamp(1.7rem, 4vw, 2.3rem); line-height: 1.1; }

.fields { display: grid; grid-template-columns: 10rem 8rem 12rem; gap: 0.75rem; }

@media (width < 36rem) {
  .fields { flex: 1 0 100%; grid-template-columns: 1fr 1fr; }
  .fields > :last-child { grid-column: 1 / -1; }
}
