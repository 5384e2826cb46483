.swatch::after {
  content: "";
  display: inline-block;
  width: 0.7rem;
  height: 0.7rem;
  margin-inline-start: 0.5rem;
  border: 1px solid #0005;
  border-radius: 50%;
  background: var(--shade);
}
