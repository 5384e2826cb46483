.timeline {
  display: flex;
  flex-wrap: wrap;
  align-items: center;
  gap: 0.25rem 1rem;
  padding: 0.6rem 1rem;
  background: var(--dusk);
}

.play { width: 10rem; background: var(--beacon); color: var(--night); font-weight: 600; }
.timeline input { flex: 1 1 6rem; width: auto; min-width: 0; }
.clock { min-width: 11rem; color: var(--mist); font-variant-numeric: tabular-nums; text-align: end; }
.clock b { color: #fff; }

.plow, .trail { pointer-events: none; }
.trail { fill: none; stroke: #fff; stroke-width: 5.5; stroke-linecap: round; }
.rim { fill: var(--night); }
.salt { fill: none; stroke: #fff; stroke-width: 3.5; rotate: -90deg; }
.cab { fill: var(--beacon); }
.plow text { fill: var(--night); font-size: 17px; font-weight: 700; text-anchor: middle; }

@media (max-width: 30rem) {
  .clock { flex-basis: 100%; text-align: center; }
}
