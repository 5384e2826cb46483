.totals {
  display: grid;
  grid-template-columns: repeat(auto-fit, minmax(8rem, 1fr));
  gap: 0.5rem;
  margin: 0;
  padding: 0.75rem 1rem;
  background: var(--dusk);
}

.totals div { display: flex; flex-wrap: wrap; align-content: start; align-items: baseline; column-gap: 0.4rem; }

dt { flex: 100%; color: var(--mist); font-size: 0.75rem; font-weight: 400; }
dd { margin: 0; font-size: 1.25rem; font-weight: 650; font-variant-numeric: tabular-nums; }
.cut-off, .no-way-in { font-size: 0.75rem; }
.which-wait { flex: 100%; color: var(--mist); font-size: 0.75rem; font-weight: 400; }
