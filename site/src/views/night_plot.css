.key { display: flex; flex-wrap: wrap; gap: 0.2rem 1rem; margin: 0; padding: 0; list-style: none; }
.key li { display: flex; align-items: center; gap: 0.4rem; margin: 0; color: var(--muted-foreground); font-size: 0.82rem; }
.key-estimate { width: 9px; height: 9px; border-radius: 50%; background: currentColor; }
.key-limit { width: 11px; height: 9px; background: currentColor; clip-path: polygon(0 0, 100% 0, 50% 100%); }
.key-forecast { width: 20px; border-top: 2px dashed; }

.lanes { display: grid; grid-template-columns: max-content minmax(0, 1fr); gap: 3px 0.6rem; }
.axis, .axis-name, .lane-name small { color: var(--muted-foreground); font-size: 0.75rem; }
.axis-name { text-align: end; }
.axis { position: relative; }
.axis span { position: absolute; translate: -50% 0; }

.lane-name { display: grid; align-content: space-between; padding-block: 0.3rem 0.55rem; text-align: end; }
.lane-name strong { color: var(--star); font: italic 1rem var(--font-heading); }

.lane { width: 100%; height: 6.2rem; border-radius: 6px; background: var(--sky); }
.hour { stroke: #161f3d; }
.midnight { stroke: #46548a; }

.forecast {
  fill: none;
  stroke: var(--star);
  stroke-width: 1.5;
  stroke-dasharray: 4 4;
  opacity: 0.55;
  vector-effect: non-scaling-stroke;
}

.mark { fill: var(--star); }
.mark line { stroke: var(--star); stroke-width: 3; stroke-linecap: round; opacity: 0.25; }
.mark circle, .mark path { stroke: var(--sky); }
.reversed line { stroke: var(--trouble); stroke-dasharray: 1 5; opacity: 1; }
.aside { opacity: 0.3; }
.limit { overflow: visible; }

@media (width < 44rem) {
  .minor { display: none; }
}
