.waits { display: grid; gap: 0.65rem; margin: 0; padding: 0; list-style: none; }
.waits li { margin: 0; }

.line { display: flex; align-items: baseline; gap: 0.6rem; font-variant-numeric: tabular-nums; }
.name { margin-inline-end: auto; font-weight: 500; }
.minutes { min-width: 3.2rem; text-align: end; }

.track { position: relative; height: 8px; margin-top: 3px; border-radius: 4px; background: var(--muted); }
.bar { height: 100%; border-radius: 4px; background: var(--muted-foreground); transition: width 0.25s; }
