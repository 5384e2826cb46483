.rush {
  display: grid;
  grid-template-columns: minmax(0, 1fr) auto;
  gap: 0.4rem;
  padding-block: 0.6rem 0.7rem;
  border-block: 1px solid var(--border);
}

.rush label { grid-template-columns: minmax(0, 1fr); white-space: nowrap; }
.rush button { place-self: end stretch; }
.rush :is(small, p, [type="button"]) { grid-column: 1 / -1; }
