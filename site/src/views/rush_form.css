.rush {
  display: grid;
  grid-template-columns: minmax(0, 1fr) auto;
  align-items: end;
  gap: 0.4rem;
  padding-block: 0.6rem 0.7rem;
  border-block: 1px solid var(--border);
}

.rush label { font-size: 0.8rem; }
.rush small { grid-column: 1 / -1; }
.standing { align-self: center; font-size: 0.8rem; }
