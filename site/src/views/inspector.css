.inspector { outline: none; scroll-margin: 1rem; }
header { display: flex; align-items: center; justify-content: space-between; margin-bottom: -0.6rem; }

.fate, .way-out { font-size: 1.3rem; font-weight: 650; }
p.otherwise, p.held-up { margin-top: -0.6rem; }

.without-rush { padding-inline-start: 0.6rem; border-inline-start: 3px solid var(--border); }
.without-rush .longer { color: var(--tone); font-weight: 600; }

.worth { display: grid; gap: 0.4rem; margin: 0.25rem 0; padding: 0; list-style: none; }
.worth li { display: flex; align-items: center; gap: 0.5rem; margin: 0; }
.worth :global(svg) { color: var(--factor); }
.worth b { margin-inline-start: auto; font-variant-numeric: tabular-nums; }
.sum { padding-top: 0.4rem; border-top: 1px solid var(--border); }
