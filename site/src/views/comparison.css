.comparison :global(td) { padding: 2px; }
.comparison :global(th) { padding-inline: 0.4rem; font-size: 0.8rem; }
.comparison :global(td:first-child) { min-width: 9.5rem; padding-inline: 0.4rem; }

.policy-name { font-weight: 600; text-align: start; white-space: normal; overflow-wrap: anywhere; }
.delete { padding: 0.25rem 0.4rem; color: var(--muted-foreground); }
.delete:hover { color: var(--destructive); }
.weights { display: flex; gap: 0.5rem; font-size: 0.75rem; }
.weights span { display: flex; align-items: center; gap: 2px; color: var(--factor); white-space: nowrap; }

.wait {
  display: grid;
  padding: 0.35rem 0.5rem;
  border-radius: 6px;
  background: color-mix(in srgb, var(--tone, transparent) var(--tint), transparent);
}

.shortest { font-weight: 700; }
.shortest::before { content: "★ " / "shortest "; font-size: 0.75rem; }
