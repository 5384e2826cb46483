.slider { gap: 0; }
.slider input { width: 100%; margin: 0; }

.caption { display: flex; align-items: center; gap: 0.5rem; }
.caption :global(svg) { color: var(--factor, var(--muted-foreground)); }
.caption b { margin-inline-start: auto; font-variant-numeric: tabular-nums; }

.presets { display: grid; grid-template-columns: 1fr 1fr; gap: 0.35rem; }
.presets button { padding-inline: 0.25rem; }
.presets [aria-pressed="true"] { background: var(--primary); color: var(--primary-foreground); }
