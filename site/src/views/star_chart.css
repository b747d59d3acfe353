figure { display: grid; align-content: start; gap: 0.6rem; width: 100%; max-width: 28rem; margin: 0 auto; }
figcaption { display: flex; align-items: center; justify-content: space-between; gap: 0.75rem; }
figcaption strong { display: block; color: var(--star); font: italic 1.15rem var(--font-heading); }
figcaption small { display: block; color: var(--muted-foreground); font-size: 0.82rem; }
figcaption button { flex: none; }
figcaption button[aria-pressed="true"] { background: var(--star); color: var(--sky); }

.field {
  position: relative;
  border-radius: var(--radius);
  background: radial-gradient(circle, #101b40, var(--sky) 72%);
}

svg { display: block; width: 100%; transition: clip-path 0.4s; clip-path: circle(75%); }
.dot { fill: #f3f5ff; }
.variable { fill: var(--star); }
.rim, .grid { fill: none; stroke: #2a3866; }
.grid { stroke-dasharray: 2 5; }
.compass { fill: #7f8db8; font: italic 13px var(--font-heading); text-anchor: middle; }
.link { stroke: var(--star); stroke-dasharray: 3 4; opacity: 0.7; }
.variable-ring { fill: #0e1839; stroke: var(--star); stroke-width: 1.5; }
.suspect, .lookalike { fill: none; stroke: var(--trouble); stroke-width: 1.5; }
.lookalike { stroke-dasharray: 3 3; }

.lookalike-label {
  fill: var(--trouble);
  stroke: var(--sky);
  stroke-width: 5;
  paint-order: stroke;
  font-size: 13px;
  text-anchor: middle;
}

.neighbor {
  position: absolute;
  width: 30px;
  height: 30px;
  min-height: 0;
  padding: 0;
  border: 1.5px solid transparent;
  border-radius: 50%;
  background: none;
  translate: -50% -50%;
}

.neighbor:hover { border-color: #8794bd; }
.neighbor[aria-pressed="true"] { border-color: var(--star); }

.neighbor span {
  position: absolute;
  top: 50%;
  left: 100%;
  display: flex;
  gap: 0.3rem;
  padding: 0.3rem 0.2rem;
  font-size: 0.85rem;
  translate: 0 -50%;
}

.neighbor i { color: var(--muted-foreground); font-style: normal; }

/* The eyepiece gives nothing away: every star is white, and there are no magnitudes. */
.eyepiece { background: radial-gradient(circle closest-side, #0b1124 94%, #000 97%); }
.eyepiece svg { clip-path: circle(48%); }
.eyepiece .dot { fill: #f3f5ff; filter: drop-shadow(0 0 3px #b9c8ff); }
.eyepiece .variable-ring { fill: none; stroke-dasharray: 4 19.5; }
.eyepiece :is(.grid, .link, .neighbor i) { display: none; }
.eyepiece .neighbor b { color: #7f8db8; font-weight: 400; }
