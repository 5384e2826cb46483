.slider { gap: 0; }
.slider input { width: 100%; margin: 0; }

.caption { display: flex; align-items: center; gap: 0.5rem; }
.caption :global(svg) { color: var(--factor, var(--muted-foreground)); }
.caption b { margin-inline-start: auto; font-variant-numeric: tabular-nums; }

.presets { display: grid; grid-template-columns: 1fr 1fr; gap: 0.35rem; }
.presets button { padding-inline: 0.25rem; }
.presets [aria-pressed="true"] { background: var(--primary); color: var(--primary-foreground); }

/* On a phone the sliders go two abreast, so that the map stays in view while one is dragged. */
@media (max-width: 46rem) {
  section.panel { grid-template-columns: 1fr 1fr; column-gap: 1.25rem; }
  .panel > :global(:not(.slider)) { grid-column: 1 / -1; }
  .presets { grid-template-columns: repeat(3, 1fr); }
  .caption { gap: 0.3rem; font-size: 0.82rem; white-space: nowrap; }
}
