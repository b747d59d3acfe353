@import "stet/look";

@palette { color: #f0b95e; gray: cool }

/* The screen is always dark, since it's read in the middle of the night. The light colors are for paper. */
:root, .page.dark {
  color-scheme: dark;
  --font-heading: "Iowan Old Style", "Palatino Linotype", Palatino, Georgia, "Liberation Serif", serif;
  --font-size: 15px;
  --radius: 8px;
  --background: light-dark(#fff, #0a0f1e);
  --card: light-dark(#fff, #111930);
  --popover: light-dark(#fff, #151e39);
  --muted: light-dark(#f5f6fa, #1a2442);
  --secondary: light-dark(#f0f2f7, #212c52);
  --accent: light-dark(#eceef5, #212c52);
  --input: #6f7ca8;
  --border: light-dark(#d8dcea, #243052);
  --foreground: light-dark(#11151f, #e9ecf6);
  --muted-foreground: light-dark(#4d5670, #9da9c9);
  --sky: #060a17;
  --trouble: #ff8f80;
  --good: #7fd9ab;
}

html { scroll-padding-top: 4.5rem; }

/* Each star keeps its color wherever it's drawn. */
[data-star="r_lucernae"] { --star: #ffab70; }
[data-star="w_fusi"] { --star: #f5e17a; }
[data-star="u_lutrae"] { --star: #86c5ff; }
[data-star="ss_ardeae"] { --star: #cfa6ff; }

h1, h2 { font-family: var(--font-heading); font-weight: 400; letter-spacing: 0; }

.page {
  --gutter: max(0.75rem, 2vw, (100vw - 86rem) / 2);
  min-height: 100dvh;
  background: radial-gradient(70rem 28rem at 70% 0, #1a2653, transparent) no-repeat var(--background);
}

.page > main {
  display: grid;
  grid-template-columns: minmax(0, 1fr);
  gap: 1rem;
  padding: 1.25rem var(--gutter) 4rem;
}

.top-bar {
  position: sticky;
  z-index: 5;
  top: 0;
  display: flex;
  align-items: center;
  gap: 0.4rem;
  padding: 0.5rem var(--gutter);
  border-bottom: 1px solid var(--border);
  background: #0a0f1ed9;
  backdrop-filter: blur(10px);
}

.top-bar button { flex: none; }
.top-bar .name { display: flex; flex: 1; align-items: center; gap: 0.6rem; font: 1.1rem/1.1 var(--font-heading); }
.top-bar .name svg { flex: none; color: var(--primary); }

.introduction { margin: 0; color: var(--muted-foreground); }
.reminder { padding: 0.7rem 1rem; border-radius: var(--radius); background: var(--secondary); color: inherit; }

/* On a wide screen, the checks stay in view beside whatever is being worked on. */
.desk { display: grid; grid-template-columns: minmax(0, 1fr); gap: 1rem; }

@media (width >= 75rem) {
  .desk { grid-template-columns: minmax(0, 1fr) clamp(22rem, 29vw, 27rem); }
  .desk > * { grid-column: 1; }

  .desk > #checks {
    position: sticky;
    top: 4.25rem;
    grid-area: 1 / 2 / span 5;
    align-self: start;
    max-height: calc(100dvh - 5.25rem);
    overflow-y: auto;
  }
}

.panel {
  display: flex;
  flex-direction: column;
  gap: 0.9rem;
  min-width: 0;
  padding: clamp(0.8rem, 2vw, 1.15rem);
  border: 1px solid var(--border);
  border-radius: 12px;
  background: var(--card);
}

.panel > header {
  display: flex;
  flex-wrap: wrap;
  align-items: center;
  justify-content: space-between;
  gap: 0.5rem 1rem;
}

.panel h2 { margin: 0; font-size: 1.35rem; }
.panel p { margin: 0; }

.notation { font-family: var(--font-mono, monospace); white-space: nowrap; }

.wide-dialog { width: min(56rem, 100vw - 1rem); max-width: none; }


/* On paper, the report is all that's wanted. */
@media print {
  :root, .page.dark { color-scheme: light; }
  .page { min-height: 0; background: none; }
  .page > :not(main), .page > main > :not(.desk), .desk > :not(#report), #report > :not(.paper) { display: none; }
  #report, #report .paper { padding: 0; border: 0; background: none; font-size: 9pt; }

  /* Paper can't scroll, so a long line wraps. Its rest is indented, so as not to pass for a new row. */
  #report .paper { overflow: visible; white-space: pre-wrap; overflow-wrap: anywhere; text-indent: 10ch hanging each-line; }
}
