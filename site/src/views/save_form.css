.save { display: grid; grid-template-columns: minmax(0, 1fr) auto; gap: 0.35rem; }
.save small { grid-column: 1 / -1; }
