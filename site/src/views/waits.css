.who-waits { grid-template-rows: auto auto auto 1fr auto; break-inside: avoid; }
.waits small { font-size: 0.72rem; line-height: 1.3; }
.details { display: flex; justify-content: space-between; gap: 0.4rem; margin-top: 1px; }

/* It keeps its width, or the line could wrap and unwrap while a slider is dragged. */
.last-home { flex: 0 0 5.9rem; text-align: end; white-space: nowrap; font-variant-numeric: tabular-nums; }
.last-home b { font-weight: 600; }
.waits { display: grid; align-content: space-between; gap: 0.4rem; margin: 0; padding: 0; list-style: none; }
.waits li { margin: 0; }

.line { display: flex; align-items: baseline; gap: 0.6rem; font-variant-numeric: tabular-nums; }
.name { margin-inline-end: auto; font-weight: 500; }
.minutes { min-width: 3.2rem; text-align: end; }

.track { position: relative; height: 8px; margin-top: 3px; border-radius: 4px; background: var(--muted); }
.bar { height: 100%; border-radius: 4px; background: var(--tone, var(--muted-foreground)); transition: width 0.25s; }
.tick { position: absolute; inset-block: -3px; width: 2px; background: var(--foreground); transition: left 0.25s; }

.baseline { display: flex; align-items: center; gap: 0.5rem; white-space: nowrap; font-weight: 400; }
.baseline select { flex: 1; min-width: 0; }
.verdict { min-height: 2lh; font-weight: 600; }
