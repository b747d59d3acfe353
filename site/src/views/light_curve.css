select { width: auto; }

.plot { padding: 1.25rem 2rem 0.4rem 3rem; border-radius: 6px; background: var(--sky); text-align: center; }
.plot span, .plot small { color: var(--muted-foreground); font-size: 0.75rem; }
.field { position: relative; height: 17rem; margin-bottom: 4rem; }
.level, .day, .level span, .day span, .point { position: absolute; }
.level { inset-inline: 0; border-top: 1px solid #161f3d; }
.level span { right: calc(100% + 0.6rem); translate: 0 -50%; }
.day { inset-block: 0; border-left: 1px solid #161f3d; }
.day span { translate: -50% 0; line-height: 0.9rem; white-space: nowrap; }
.day .date { top: calc(100% + 0.75rem); color: var(--foreground); }
.day .julian { top: calc(100% + 2.75rem); }

.shape { --ink: var(--star); box-sizing: border-box; width: 11px; height: 11px; min-width: 0; min-height: 0; padding: 0; }
.shape.open { --ink: #fff; }
.shape.sure { border-radius: 50%; background: var(--ink); }
.shape.uncertain { border: 2px solid var(--ink); border-radius: 50%; background: none; }
.shape.limit { border: 6px solid transparent; border-top: 10px solid var(--ink); border-bottom: 0; border-radius: 0; background: none; }

.point { translate: -50% -50%; cursor: pointer; }
.point:hover, .point:focus-visible { z-index: 1; scale: 1.4; }

.key { display: flex; flex-wrap: wrap; gap: 0.2rem 1rem; margin: 0; padding: 0; list-style: none; }
.key li { display: flex; align-items: center; gap: 0.4rem; margin: 0; color: var(--muted-foreground); font-size: 0.82rem; }

@media (width < 44rem) {
  .day:nth-child(even of .day) .julian { display: none; }
}
