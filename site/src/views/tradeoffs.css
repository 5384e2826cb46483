.charts {
  display: grid;
  grid-template-columns: repeat(auto-fit, minmax(min(100%, max(19rem, 40%)), 1fr));
  gap: 1.25rem 2.5rem;
}

h3 { display: flex; align-items: center; gap: 0.5rem; }
h3 :global(svg) { color: var(--factor); }

ul { margin: 0.5rem 0 0; padding: 0; }
li { display: grid; grid-template-columns: 6rem 1fr 4rem; align-items: center; margin: 0; }
li :global(.change) { text-align: end; }

.axis {
  position: relative;
  height: 1.5rem;
  background: linear-gradient(var(--muted-foreground) 0 0) center / 1px 100% no-repeat;
}

.bar { position: absolute; inset-block: 0.35rem; background: var(--tone); transition: width 0.25s; }
.bar.longer { left: 50%; border-radius: 0 3px 3px 0; }
.bar.shorter { right: 50%; border-radius: 3px 0 0 3px; }
