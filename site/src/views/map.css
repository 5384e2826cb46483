.map {
  overflow: hidden;
  border-radius: 14px;
  background: var(--night);
  color: #e8eefc;
}

.county { display: block; width: 100%; }

/* Roads run to every edge of the map, so its buttons have a row of their own. */
.map :global(.zoomable-buttons) { position: static; justify-content: end; padding-inline: 1rem; }
.map :global(.zoomable-buttons button) { background: var(--dusk); }

.legend {
  display: flex;
  flex-wrap: wrap;
  justify-content: space-between;
  gap: 0.5rem;
  padding: 0.5rem 1rem 0.75rem;
  font-size: 0.75rem;
  color: var(--mist);
}

.coloring { display: flex; flex-wrap: wrap; gap: 0.25rem; }
.coloring button { color: var(--mist); }
.coloring span { max-width: 12rem; overflow: hidden; text-overflow: ellipsis; white-space: nowrap; }
.coloring [aria-pressed="true"] { background: #2b3c66; color: #fff; }

.ramp, .marks { display: flex; margin: 0; padding: 0; list-style: none; }
.ramp { flex: 1 1 100%; gap: 2px; }
.marks { flex: 1; flex-wrap: wrap; gap: 0 0.6rem; }
.which-wait { align-self: center; margin: 0; }
.legend li { margin: 0; text-align: center; }
.ramp li { flex: 1; }

.legend li::before {
  content: "";
  display: block;
  height: 8px;
  margin-bottom: 3px;
  border-radius: 4px;
  background: var(--shade);
}

.marks li { display: flex; align-items: center; gap: 0.4rem; }
.marks li::before { width: 16px; margin: 0; }
.mark-hospital::before { box-shadow: inset 0 0 0 2px var(--hospital); }
.mark-no-way-out { --shade: repeating-linear-gradient(90deg, var(--barrier) 0 3.2px, #fff 0 6.4px); }
.mark-drive::before { box-shadow: inset 0 0 0 2px var(--drive); }
.marks .mark-rushed::before { content: none; }
.mark-rushed svg { width: 16px; height: 16px; }
.mark-snow { --shade: var(--snowed-in); }
.mark-unreachable { --shade: radial-gradient(circle, var(--unreachable) 1.5px, #0000 2px) 0 0 / 8px 8px; }

.cancel-rushes { align-self: center; background: #2b3c66; color: #fff; }

/* It keeps its room, or the legend could wrap and move the timeline in the middle of a drag. */
.unused { visibility: hidden; }

@media (max-width: 46rem) {
  .ramp, .marks { font-size: 0.65rem; }
}
