.composer { container-type: inline-size; }
.chart-and-form { display: grid; margin-top: 1rem; grid-template-columns: minmax(0, 1fr); gap: 1.25rem; }

@container (width > 38rem) {
  .chart-and-form { grid-template-columns: repeat(2, minmax(0, 1fr)); }
}

.star-tab::before {
  content: "";
  display: inline-block;
  width: 0.5rem;
  height: 0.5rem;
  margin-inline-end: 0.4rem;
  border-radius: 50%;
  background: var(--star);
}
